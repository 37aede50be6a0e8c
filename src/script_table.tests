import test_tabs { css }
import server/scenarios { TestClient, wait }
import ./helpers { Studio, book, cast_actor, cut, revise, shouted, spoken, tick, write }
import ./main { play }

with scenarios

test "the script can be searched, filtered, sorted and paged" {
  play(() => {
    Studio { producer, writer, mara } = Studio()
    theo = cast_actor(producer, "Theo")
    _ = write(writer, Details { ..spoken(theo, "The tide is turning.", 9), scene: "Beach" })
    _ = write(writer, shouted(mara, "Mind the tide!", 4))
    _ = write(writer, shouted(theo, "Row!", 6))

    expect numbers(writer, Query {}) == [1, 2, 3]
    expect numbers(writer, Query { sort: "-number" }) == [3, 2, 1]
    expect numbers(writer, Query { search: "TIDE theo" }) == [1]
    expect numbers(writer, Query { filter: "actor:{theo}" }) == [1, 3]
    expect numbers(writer, Query { filter: "is_shouted:true", sort: "-seconds" }) == [3, 2]
    expect numbers(writer, Query { sort: "scene" }) == [2, 3, 1]
    expect numbers(writer, Query { sort: "-scene" }) == [1, 2, 3]
    expect numbers(writer, Query { sort: "actor", page: 2, page_size: 2 }) == [3]
  })
}

fn numbers(reader: TestClient, query: Query) -> List<Int> {
  reader.send(Server.script_table.page(query)).rows.map(row => row.number)
}

test "rows that tie are in the order of their numbers, however they're sorted" (
  kinds: [PlacedLine; 2],
  picks: List<Bool>,
) {
  var rows = List<PlacedLine>()
  for number, is_first in reverse picks {
    rows.push(PlacedLine { ..kinds[if is_first { 0 } else { 1 }], number })
  }

  sort = "{each("", "-")}{each("scene", "actor", "seconds", "is_shouted", "status")}"
  put_in_order(edit rows, Query { sort }.order("number"))
  for kind in kinds {
    tied = rows.filter(it => it == PlacedLine { ..kind, number: it.number }).map(it => it.number)
    expect tied == tied.sorted()
  }
}

test "each line shows whether it's recorded, and if not, when it will be" with test_tabs {
  play(() => {
    Studio { producer, writer, mara } = Studio()
    today = book(producer, mara, 0m, 5)
    for wording in ["Kept.", "Rewritten.", "Dropped."] {
      _ = tick(producer, today, write(writer, spoken(mara, wording, 10)))
    }

    wait(6m)
    _ = book(producer, mara, 24h, 5)
    revise(writer, 2, spoken(mara, "Changed.", 10))
    cut(writer, 3)
    _ = write(writer, shouted(mara, "Too loud!", 31))

    tab = writer.open_tab("/script")
    expect tab.texts(css("td.progress")) == ["Recorded", "Retake", "Cut", "To record"]
    expect tab.texts(css("td.planned")) == ["", "Mar 2", "", "Won't fit"]
    expect numbers(writer, Query { filter: "status:retake,status:to_record" }) == [2, 4]
  })
}

test "only a change that can be heard calls for a retake, and undoing it needs none" {
  play(() => {
    Studio { producer, writer, mara } = Studio()
    first = spoken(mara, "Hello.", 10)
    _ = tick(producer, book(producer, mara, 0m, 5), write(writer, first))
    changes: List<(Details, Status)> = [
      (
        Details { ..first, seconds: 20, scene: "Inn", character: "Isa", direction: "Warmly" },
        :recorded,
      ),
      (Details { ..first, wording: "Hello!" }, :retake),
      (Details { ..first, is_shouted: true }, :retake),
      (Details { ..first, actor_id: cast_actor(producer, "Theo") }, :to_record),
      (first, :recorded),
    ]

    for (details, status) in changes {
      revise(writer, 1, details)
      expect writer.send(Server.script_table.page(Query {})).rows.map(row => row.status) == [status]
    }
  })
}
