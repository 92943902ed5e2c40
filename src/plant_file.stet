// Reads a plant file, whose format is in README.md.
//
// A pipe or a leak that's left out could make a boundary look sound when it isn't. So nothing is
// skipped or guessed, and a file with any problem is refused.
import unicode
import ./gaps
import ./plant { Id, Item, Kind, Pipe, Plant }

pub data Problem { line: Int, message: Text }

// The problems are in the order of their lines.
pub data Refused { problems: List<Problem> }

type BadLine { message: Text }

// `links` are the words after "pipe".
type Statement = nothing | item(Item) | pipes(links: List<Text>)

// The items that have been declared so far.
type Register { items: List<Item> = [], lines: List<Int> = [], ids: Map<Text, Id> = Map() }

pub fn parse(text: Str) -> Plant {
  var register = Register {}, pipe_lines = List<(Int, List<Text>)>(), problems = List<Problem>()
  for index, content in text.trim_prefix("\u{feff}").lines() {
    line = index + 1
    {
      match parse_line(content) {
        :nothing => {}
        :item(item) => register.declare(item, line)
        :pipes(links) => pipe_lines.push((line, links))
      }
    } catch bad {
      problems.push(Problem { line, message: bad.message })
    }
  }

  // Each stage stops here, since its problems would cause misleading ones in the next.
  refuse_if_any(problems)

  var plant = Plant.new(register.items)
  for (line, links) in pipe_lines {
    {
      for pipe in register.pipes_along(links) { plant.connect(pipe) }
    } catch bad {
      problems.push(Problem { line, message: bad.message })
    }
  }

  refuse_if_any(problems)

  if plant.items.is_empty() {
    problems.push(Problem { line: 1, message: "no item is declared" })
  }

  for gap in gaps.find(plant) {
    problems.push(Problem { line: register.lines[gap.item], message: gap.message })
  }

  refuse_if_any(problems)
  plant
}

fn refuse_if_any(problems: [Problem]) {
  if not problems.is_empty() { fail Refused { problems } }
}

fn parse_line(line: Str) -> Statement {
  // This covers comments too, since a stray carriage return could hide a statement in one.
  if line.chars.any(char => char != '\t' and char.is_unsafe_to_print()) {
    fail BadLine { message: "this line has a control character" }
  }

  (word, rest) = first_word(line)
  if word.is_empty() or word.starts_with("#") { return :nothing }
  if word == "pipe" { return :pipes(rest.words().map(link => Text(link))) }

  kind = Kind.all.first_where(each => each.word == word) else {
    known = Kind.all.map(each => each.word).join(", ")
    fail BadLine { message: "a line begins with {known} or pipe, and not {word}" }
  }

  :item(parse_item(kind, rest))
}

// Returns the first word, and what follows it.
fn first_word(text: Str) -> (Str, Str) {
  trimmed = text.trim()
  end = trimmed.find_in(ascii_set(" \t")) else trimmed.size
  (trimmed[..end], trimmed[end..])
}

// Reads what follows the kind, as in `V-7 closed leaking "Cooler bypass"`. The description has to
// be in quotes, so that a misspelled "leaking" can't pass for a part of it.
fn parse_item(kind: Kind, text: Str) -> Item {
  (tag, rest) = first_word(text)
  if tag.is_empty() or tag.starts_with(`"`) or tag.contains("->") {
    fail BadLine { message: "expected a tag after {kind.word}" }
  }

  var item = Item { tag, kind }
  (states, quoted) = rest.cut('"')
  for state in states.words() {
    match state {
      "closed" if kind is :valve => item.is_closed = true
      "leaking" if kind is :valve => item.is_leaking = true
      "closed" | "leaking" => fail BadLine { message: "only a valve can be recorded as {state}" }
      else => fail BadLine {
        message: "expected closed, leaking or a description in quotes, and not {state}",
      }
    }
  }

  if quoted is some(unfinished) {
    description = unfinished.strip_suffix(`"`)
      else fail BadLine { message: "a line that has a description has to end with its quote" }
    refuse_hidden_words(description)
    item.description = description.words().list().join(" ")
  }

  item
}

// A quote inside a description may have been meant to end it, as in `"2" leaking "Suction"`. So it
// has to look like an inch mark, and what follows it mustn't look like a state or a pipe.
fn refuse_hidden_words(description: Str) {
  (_, some(after_quote)) = description.cut('"') else return

  chars = description.char_list()
  for at, char in chars {
    follows_number = at > 0 and chars[at - 1] is '0'..='9' | '¼'..='¾' | '⅛'..='⅞'
    if char == '"' and not follows_number {
      fail BadLine {
        message: "a description can only have a quote in it as an inch mark, after a number",
      }
    }
  }

  for word in ["leaking", "closed", "->"] {
    if after_quote.lower_ascii().contains(word) {
      fail BadLine {
        message: "{word} follows a quote, so it may not be meant as a part of the description",
      }
    }
  }
}

fn Register.declare(edit self, item: Item, line: Int) {
  key = unicode.name_key(item.tag)
  if @ids.get(key) is some(id) {
    fail BadLine { message: "{item.tag} is already declared on line {@lines[id]}" }
  }

  @ids[key] = @items.size
  @items.push(item)
  @lines.push(line)
}

fn Register.id_of(self, tag: Str) -> Id {
  @ids.get(unicode.name_key(tag)) else fail BadLine { message: "{tag} isn't declared" }
}

// Reads the words of a chain such as `A -> B <-> C`.
fn Register.pipes_along(self, links: [Text]) -> List<Pipe> {
  is_chain = links.size >= 3 and links.size % 2 == 1
  if not is_chain {
    fail BadLine { message: "expected tags with -> or <-> between them, as in pipe P-1 -> V-2" }
  }

  var pipes = List<Pipe>()
  for at in 1..links.size by 2 {
    arrow = links[at]
    if arrow != "->" and arrow != "<->" {
      fail BadLine { message: "expected -> or <->, and not {arrow}" }
    }

    (from, to) = (@id_of(links[at - 1]), @id_of(links[at + 1]))
    if from == to {
      fail BadLine { message: "a pipe can't join {@items[from].tag} to itself" }
    }

    pipes.push(Pipe { from, to, is_two_way: arrow == "<->" })
  }

  pipes
}
