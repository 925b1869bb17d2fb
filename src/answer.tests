import server/scenarios
import ./scenes {
  changes_at, clear, close_hunt, judge, list_suspects, open_hunt, start_hunt, stock, with_server,
}

with scenarios

test "the answer lists changes whose builds are missing or unusable" {
  with_server(() => {
    stock("linux", [10, 12, 14, 16, 20])
    stock("mac", [13, 14])
    id = start_hunt("ann", "linux", 10, 20)
    expect judge("ann", id, 14, "unusable").json_at("answer") == "null"
    expect judge("ann", id, 12, "good").json_at("answer") == "null"

    done = judge("ann", id, 16, "bad")
    expect done.int_at("answer.count") == 4 and done.json_at("answer.next") == "null"
    expect List.filled_by(4, i => done.json_at("answer.changes.{i}")) == [
      `{"change":13,"build":"missing","other_platforms":["mac"]}`,
      `{"change":14,"build":"unusable","other_platforms":["mac"]}`,
      `{"change":15,"build":"missing","other_platforms":[]}`,
      `{"change":16,"build":"stored","other_platforms":[]}`,
    ]
  })
}

test "a cleared build stays unusable only in the answer of the hunt that reported it" {
  with_server(() => {
    stock("linux", [1, 2, 3])
    stock("mac", [2])
    anns = start_hunt("ann", "linux", 1, 3)
    on_mac = start_hunt("bo", "mac", 1, 2)
    expect judge("ann", anns, 2, "unusable").status() == 200
    expect list_suspects(on_mac).json_at("changes.0")
      == `{"change":2,"build":"stored","other_platforms":[]}`

    expect clear("linux", 2).status() == 204
    bos = start_hunt("bo", "linux", 1, 3)
    expect list_suspects(anns).json_at("changes.0")
      == `{"change":2,"build":"unusable","other_platforms":["mac"]}`
    expect list_suspects(bos).json_at("changes.0")
      == `{"change":2,"build":"stored","other_platforms":["mac"]}`
    expect list_suspects(on_mac).json_at("changes.0")
      == `{"change":2,"build":"stored","other_platforms":["linux"]}`
  })
}

test "a hunt that's closed early answers with all that it hadn't ruled out" {
  with_server(() => {
    stock("linux", [1, 2, 3, 4])
    id = start_hunt("ann", "linux", 1, 4)
    expect changes_at(close_hunt("ann", id), "answer.changes") == [2, 3, 4]
  })
}

test "a long answer comes in pages" {
  with_server(() => {
    last = 999_999_999_999_999
    stock("linux", [0, last])
    opened = open_hunt("ann", "linux", 0, last)
    expect opened.int_at("answer.count") == last and opened.int_at("answer.changes.size") == 1000
    expect opened.int_at("answer.changes.999.change") == 1000
      and opened.int_at("answer.next") == 1001

    id = opened.text_at("id")
    expect changes_at(list_suspects(id, "?from=1001&limit=2"), "changes") == [1001, 1002]
    final = list_suspects(id, "?from={last - 1}&limit=2")
    expect changes_at(final, "changes") == [last - 1, last] and final.json_at("next") == "null"
  })
}
