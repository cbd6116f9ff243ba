// Checks on the built server that a full claim takes about as long to count as its upstream takes
// to read, whatever shape that has. Otherwise a few such claims would make a change run too long.
import tasks
import ./desk { Desk, start, stop }

// How the 3,000 or so sources behind one story cite each other.
type Shape = fan | chain | circle | web

// Returns the sources that the story's articles may cite.
fn new_story(desk: Desk, shape: Shape) -> List<Text> {
  if shape is :fan {
    return [
      desk.source(List.filled_by(120, _ => desk.source(List.filled_by(25, _ => desk.source())))),
    ]
  }

  var story = List.filled_by(2, _ => desk.source())
  for _ in 0..3_000 {
    story.push(desk.source(story.last_items(if shape is :web { 10 } else { 2 })))
  }

  if shape is :circle { _ = desk.cite(story[1], story[story.size - 1]) }
  story.reversed()
}

// Returns the least time that the claim took to show, since other scripts share the machine.
fn time_to_count(desk: Desk, sources: [Text]) -> Duration {
  id = desk.submit(sources)
  times = List.filled_by(9, _ => {
    began = Clock.monotonic()
    if desk.show_claim(id).support_for.count != 2 { panic("two stories didn't count as two") }

    Clock.monotonic() - began
  })

  times.min() else panic("there are nine")
}

fn main() {
  server = start()
  desk = Desk()
  for shape in Shape.all {
    stories = tasks.map_index(2, _ => new_story(desk, shape))

    // The first two have both stories upstream, and the others join them further and further back.
    articles = List.filled_by(500, at => {
      story = stories[at % 2]
      desk.source([story[at / 2 * 4 % story.size]])
    })

    (few, full) = (time_to_count(desk, articles[..2]), time_to_count(desk, articles))
    if full > few * 20 {
      Log.line("{shape.name}: 500 sources took {full}, and 2 took {few}")
      panic("a full claim took many times as long as its upstream")
    }
  }

  stop(server)
}
