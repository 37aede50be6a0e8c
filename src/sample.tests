// A production that's partway through, for tests of whole screens and for taking pictures of them.
import test_tabs { css }
import server/scenarios { TestClient, wait }
import ./account { signed_in }
import ./bookings
import ./helpers { as_actor, cast_actor, cut, revise, tick }
import ./history
import ./main { play }
import ./pasting
import ./people { invited }
import ./saved/line { Details }
import ./saved/session { Booking }

// `actor` is Mara, and the three sessions are hers.
pub data Sample {
  producer: TestClient,
  writer: TestClient,
  actor: TestClient,
  mara: Text,
  past: Text,
  current: Text,
  next: Text,
}

const cells = """
  Scene|Character|Actor|Wording|Seconds|Shouted|Direction
  Harbor|Captain Isa|Mara Quinn|We sail at dawn, with or without the charts.|60|no|Flat. She has decided.
  Harbor|Captain Isa|Mara Quinn|Cast off! Now, before they close the chain!|40|yes|
  Harbor|Captain Isa|Mara Quinn|I paid for this ship twice. Once in silver.|50|no|
  Storm|Captain Isa|Mara Quinn|Hold the wheel, damn you! Hold it!|45|yes|Over the wind
  Storm|Captain Isa|Mara Quinn|Count them again. There were nine of us at supper.|70|no|Quiet, dreading the answer
  Storm|Captain Isa|Mara Quinn|Man overboard! Port side!|35|yes|
  Storm|Captain Isa|Mara Quinn|Cut the mainsail loose!|40|yes|
  Lighthouse|Captain Isa|Mara Quinn|My father kept this light for thirty years, and in all that time he never once told me what it was warning the ships away from.|120|no|To herself
  Lighthouse|Captain Isa|Mara Quinn|Leave the door open.|30|no|
  Siege|Captain Isa|Mara Quinn|To the walls! Every hand that can hold a blade, to the walls!|60|yes|
  Siege|Captain Isa|Mara Quinn|Fall back! Fall back to the boats!|55|yes|
  Siege|Captain Isa|Mara Quinn|(A long scream as the tower falls.)|120|yes|
  Harbor|Old Bren|Theo Okafor|The tide doesn't care who's captain.|45|no|Amused
  Storm|Old Bren|Theo Okafor|Rocks! Rocks ahead!|30|yes|
  Lighthouse|Old Bren|Theo Okafor|There's oil enough for one more night.|50|no|
  Lighthouse|The Keeper|Ingrid Sandoval-Whitcombe|You're late, child. The sea told me to expect you in spring.|90|no|Kindly
  Lighthouse|The Keeper|Ingrid Sandoval-Whitcombe|Sit. Drink. Then ask.|40|no|
  """

pub fn Sample.new() -> Sample {
  (producer, writer) = (signed_in("producer"), invited("wren", :writer).0)
  mara = cast_actor(producer, "Mara Quinn", shouting_limit: 90)
  theo = cast_actor(producer, "Theo Okafor", shouting_limit: 120)
  _ = cast_actor(producer, "Ingrid Sandoval-Whitcombe", shouting_limit: 0)
  _ = writer.send(Server.pasting.add(cells.replace("|", "\t")))

  past = book_at(producer, mara, 0m, "Studio B")
  for number in [1, 2, 3] { _ = tick(producer, past, number) }
  wait(25h)
  reword(writer, 1, "We sail at midnight, with or without the crew.")
  cut(writer, 3)

  current = book_at(producer, mara, 0m, "Studio B")
  for number in [5, 4] { _ = tick(producer, current, number) }
  reword(writer, 9, "Leave the lamp burning.")
  _ = book_at(producer, theo, 4h, "From home")
  next = book_at(producer, mara, 48h, "Studio A")
  Sample { actor: as_actor(producer, mara, "mara"), producer, writer, mara, past, current, next }
}

fn book_at(producer: TestClient, actor_id: Str, delay: Duration, place: Str) -> Text {
  booking = Booking { starts: Clock.now() + delay, minutes: 10, place }
  producer.send(Server.bookings.book(actor_id, booking))
}

fn reword(writer: TestClient, number: Int, wording: Str) {
  revise(writer, number, Details { ..writer.send(Server.history.of_line(number)).details, wording })
}

fn screens(sample: Sample) -> List<Text> {
  [
    "/",
    "/script",
    "/script/8",
    "/sessions",
    "/sessions/{sample.past}",
    "/sessions/{sample.current}",
    "/cast/{sample.mara}",
    "/people",
    "/account",
  ]
}

test "every screen fits a phone" with scenarios, test_tabs {
  set_time_limit(120s)
  play(() => {
    sample = Sample()
    tab = sample.producer.open_tab("/")
    tab.resize(360, 740)
    for address in screens(sample) {
      tab.visit(address)
      expect tab.is_visible("Sign out") and not tab.overflows_horizontally(css("html"))
    }
  })
}

test "no screen breaks under random clicks and typing" with scenarios, test_tabs {
  set_time_limit(120s)
  play(() => {
    sample = Sample()
    sample.producer.open_tab(screens(sample)[each(0..9)]).run_random_steps(25)
  })
}
