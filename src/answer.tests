import server/scenarios
import ./scenes { changes_at, client, close_hunt, judge, open_hunt, stock, with_server }

with scenarios

fn first_suspect(id: Str) -> Text {
  client("ann").get("/hunts/{id}/suspects").json_at("changes.0")
}

test "the answer lists changes whose builds are missing or unusable" {
  with_server(() => {
    stock("linux", [10, 12, 14, 16, 20])
    stock("mac", [13, 14])
    id = open_hunt("ann", "linux", 10, 20).text_at("id")
    expect judge("ann", id, 14, "unusable").json_at("answer") == "null"
    expect judge("ann", id, 12, "good").json_at("answer") == "null"

    done = judge("ann", id, 16, "bad")
    expect done.int_at("answer.count") == 4 and done.json_at("answer.next") == "null"
    expect List.filled_by(4, i => done.json_at("answer.changes.{i}")) == [
      `{"change":13,"build":"missing","other_platforms":["mac"]}`,
      `{"change":14,"build":"unusable","other_platforms":["mac"]}`,
      `{"change":15,"build":"missing","other_platforms":[]}`,
      `{"change":16,"build":"stored","other_platforms":[]}`,
    ]
  })
}

test "a cleared build stays unusable only in the answer of the hunt that reported it" {
  with_server(() => {
    stock("linux", [1, 2, 3])
    stock("mac", [2])
    anns = open_hunt("ann", "linux", 1, 3).text_at("id")
    on_mac = open_hunt("bo", "mac", 1, 2).text_at("id")
    expect judge("ann", anns, 2, "unusable").status() == 200
    expect first_suspect(on_mac) == `{"change":2,"build":"stored","other_platforms":[]}`

    expect client("ci").delete("/builds/linux/2/unusable").status() == 204
    bos = open_hunt("bo", "linux", 1, 3).text_at("id")
    expect first_suspect(anns) == `{"change":2,"build":"unusable","other_platforms":["mac"]}`
    expect first_suspect(bos) == `{"change":2,"build":"stored","other_platforms":["mac"]}`
    expect first_suspect(on_mac) == `{"change":2,"build":"stored","other_platforms":["linux"]}`
  })
}

test "a hunt that's closed early answers with all that it hadn't ruled out" {
  with_server(() => {
    stock("linux", [1, 2, 3, 4])
    id = open_hunt("ann", "linux", 1, 4).text_at("id")
    expect changes_at(close_hunt("ann", id), "answer.changes") == [2, 3, 4]
  })
}

test "a long answer comes in pages" {
  with_server(() => {
    last = 999_999_999_999_999
    stock("linux", [0, last])
    opened = open_hunt("ann", "linux", 0, last)
    expect opened.int_at("answer.count") == last and opened.int_at("answer.changes.size") == 1000
    expect opened.int_at("answer.changes.999.change") == 1000
      and opened.int_at("answer.next") == 1001

    path = "/hunts/{opened.text_at("id")}/suspects"
    expect changes_at(client("bo").get("{path}?from=1001&limit=2"), "changes") == [1001, 1002]
    final = client("bo").get("{path}?from={last - 1}&limit=2")
    expect changes_at(final, "changes") == [last - 1, last] and final.json_at("next") == "null"
  })
}
