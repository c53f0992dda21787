// Plays the conversations in README.md. test/readme_commands.py runs its shell commands.
import server/scenarios { write_bytes }
import ../main { with_tokens }

with scenarios

const readme: [u8] = embed "../../README.md"

// A line that has a client's name is sent. The lines after it that have none are the whole reply.
fn play(example: Str) {
  var unread = List<Text>(), is_body = false
  for line in example.lines() {
    if line.cut('>') is (client, some(rest)) {
      expect unread.is_empty()
      text = rest.trim()
      reply = write_bytes(client.trim(), if is_body { text } else { "{text}\n" }, 10s)
      unread = reply.bytes().utf8_lossy().lines().map(part => "{part}")
      is_body = text.starts_with("APPEND")
    } else {
      expect unread.remove(0) == line.trim()
    }
  }

  expect unread.is_empty()
}

test "each example in README.md gets the replies that it shows" {
  text = readme.utf8_lossy()
  examples = text.split_text("\n\n").filter(block => block.starts_with("    rio>"))
  expect examples.size == 2
  example = examples[each(0..2)]
  servers = "rio:change-me-rio-0001,recife:change-me-recife-0001"
  with_tokens(servers, "ana:change-me-ana-0001", () => play(example))
}
