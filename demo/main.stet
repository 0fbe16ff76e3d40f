// A chat client that fetches just the messages that it needs to fill its screen.

import partmap { Edge, Page, PartialMap, Range }

const page_size = 3

// Stands in for a remote chat. Its messages are in order of id, and each change raises its
// revision.
data Server { revision: Int, messages: List<(Int, Text)> }

// Returns the newest few messages in a range.
fn Server.fetch(self, wanted: Range<Int>) -> Page<Int, Text> {
  matching = @messages.filter(message => wanted.has(message.0))
  entries = copy matching.last_items(page_size)

  // A full page may have left out older messages, so it only covers the range from its oldest one.
  low: Edge<Int> = if entries.size == page_size { :before(entries[0].0) } else { wanted.low }
  Page { range: Range.between(low, wanted.high), revision: @revision, entries }
}

// Prints the newest messages, and fetches each gap that it meets on the way.
fn show_newest(edit history: PartialMap<Int, Text>, server: Server, count: Int) {
  var lines = List<Text>(), edge: Edge<Int> = :end
  while lines.size < count {
    match history.previous(edge) {
      :entry(id, text) => {
        lines.push("  #{id} {text}")
        edge = :before(id)
      }
      :gap(range) => {
        Console.print("  (fetching {range})")
        turned_away = history.load(server.fetch(range))

        // A page that's too old leaves the gap as it was, and asking again at once would too.
        if history.previous(edge) == :gap(range) {
          revision = turned_away.map(part => part.revision).max()
            else panic("a page that fills none of its gap was turned away")

          Console.print("  (the server is behind revision {revision}, so try again later)")
          break
        }
      }
      :nothing => break
    }
  }

  for line in reverse lines { Console.print(line) }
}

fn main() {
  var history = PartialMap<Int, Text>.new()
  var server = Server {
    revision: 1,
    messages: [(10, "Lunch?"), (20, "Where?"), (30, "Oops, wrong chat"), (40, "Pier"), (50, "OK")],
  }

  Console.print("Open the chat")
  show_newest(edit history, server, 2)

  Console.print("Scroll to the top")
  show_newest(edit history, server, 10)

  Console.print("Message 30 is deleted, and then a page from before that arrives")
  delayed = server.fetch(Range.everything())
  server.messages.retain(message => message.0 != 30)
  server.revision += 1
  _ = history.load(Page { range: Range.only(30), revision: server.revision, entries: [] })
  _ = history.load(delayed)
  show_newest(edit history, server, 10)

  Console.print("Message 40 is edited, and the client marks the recent messages for reloading")
  server.messages[2].1 = "The pier"
  server.revision += 1
  history.mark_changed(Range.between(:before(40), :end), server.revision)
  _ = history.load(delayed)  // It's from before the edit, so it can't clear the mark.
  Console.print("  #40 is {history.get(40)}")
  show_newest(edit history, server, 2)

  Console.print("Forget the old messages")
  history.forget(Range.between(:start, :before(30)))
  for id in [10, 30, 40] { Console.print("  #{id} is {history.get(id)}") }
}
