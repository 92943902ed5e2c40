// Reads a plant file, whose format is in README.md.
//
// A pipe or a leak that's left out could make a boundary look sound when it isn't. So nothing is
// skipped or guessed, and a file with any problem is refused.
import unicode
import ./gaps
import ./plant { Id, Item, Kind, Pipe, Plant }

pub data Problem { line: Int, message: Text }

// The problems are in the order of their lines.
pub data Refused { problems: List<Problem> }

type BadLine { message: Text }

// `links` are the words after "pipe".
type Statement = nothing | item(Item) | pipes(links: List<Text>)

// The items that have been declared so far.
type Register { items: List<Item> = [], lines: List<Int> = [], ids: Map<Text, Id> = Map() }
  claim every key, id in @ids { id < @items.size and unicode.name_key(@items[id].tag) == key }

// These wait until every item is declared.
type PipeLine { line: Int, links: List<Text> }

pub fn parse(text: Str) -> Plant {
  // If the file isn't refused, every line was understood, and what it says is in the plant.
  claim if succeeds {
    every line in lines_of(text) {
      parse_line(line) returns statement and is_recorded(result, statement)
    }
  }

  // Each stage stops at its own problems, since they would cause misleading ones in the next.
  (register, pipe_lines) = read_lines(lines_of(text))
  plant = lay_pipes(register, pipe_lines)

  var problems = List<Problem>()
  if plant.items.is_empty() {
    problems.push(Problem { line: 1, message: "no item is declared" })
  }

  for gap in gaps.find(plant) {
    problems.push(Problem { line: register.lines[gap.item], message: gap.message })
  }

  refuse_if_any(problems)
  plant
}

fn lines_of(text: Str) -> List<Str> { text.trim_prefix("\u{feff}").lines() }

fn read_lines(lines: [Str]) -> (Register, List<PipeLine>) {
  claim if succeeds {
    every content in lines {
      parse_line(content) returns statement and is_kept(result.0.items, result.1, statement)
    }
  }

  var register = Register {}, pipe_lines = List<PipeLine>(), problems = List<Problem>()
  for index, content in lines {
    invariant if problems.is_empty() {
      every done in lines[..index] {
        parse_line(done) returns statement and is_kept(register.items, pipe_lines, statement)
      }
    }

    line = index + 1
    {
      match parse_line(content) {
        :nothing => {}
        :item(item) => register.declare(item, line)
        :pipes(links) => pipe_lines.push(PipeLine { line, links })
      }
    } catch bad {
      problems.push(Problem { line, message: bad.message })
    }
  }

  refuse_if_any(problems)
  (register, pipe_lines)
}

fn lay_pipes(register: Register, pipe_lines: [PipeLine]) -> Plant {
  claim if succeeds {
    result.items == register.items
      and every each in pipe_lines { has_chain(result.items, result.pipes, each.links) }
  }

  var plant = Plant.new(register.items), problems = List<Problem>()
  for index, each in pipe_lines {
    invariant if problems.is_empty() {
      every done in pipe_lines[..index] { has_chain(register.items, plant.pipes, done.links) }
    }

    pipes = register.pipes_along(each.links) catch bad {
      problems.push(Problem { line: each.line, message: bad.message })
      continue
    }

    spec before = plant.pipes
    for at, pipe in pipes {
      invariant plant.items == register.items and plant.pipes == before + pipes[..at]

      plant.connect(pipe)
    }
  }

  refuse_if_any(problems)
  plant
}

fn refuse_if_any(problems: [Problem]) {
  if not problems.is_empty() { fail Refused { problems } }
}

fn parse_line(line: Str) -> Statement {
  claim if succeeds {
    match result {
      :nothing => line.trim().size == 0 or line.trim()[0] == '#'
      :item(item) =>
        item.kind.word == first_word(line).0 and is_as_written(item, first_word(line).1)
      :pipes(links) =>
        first_word(line).0 == "pipe" and links == first_word(line).1.bytes.word_list()
    }
  }

  // This covers comments too, since a stray carriage return could hide a statement in one.
  if line.chars.any(char => char != '\t' and char.is_unsafe_to_print()) {
    fail BadLine { message: "this line has a control character" }
  }

  (word, rest) = first_word(line)
  if word.is_empty() or word.starts_with("#") { return :nothing }
  if word == "pipe" { return :pipes(rest.words().map(link => Text(link))) }

  kind = Kind.all.first_where(each => each.word == word) else {
    known = Kind.all.map(each => each.word).join(", ")
    fail BadLine { message: "a line begins with {known} or pipe, and not {word}" }
  }

  :item(parse_item(kind, rest))
}

// Returns the first word, and what follows it.
fn first_word(text: Str) -> (Str, Str) {
  trimmed = text.trim()
  end = trimmed.find_in(ascii_set(" \t")) else trimmed.size
  (trimmed[..end], trimmed[end..])
}

// Reads what follows the kind, as in `V-7 closed leaking "Cooler bypass"`. The description has to
// be in quotes, so that a misspelled "leaking" can't pass for a part of it.
fn parse_item(kind: Kind, text: Str) -> Item {
  claim if succeeds { result.kind == kind and is_as_written(result, text) }

  (tag, rest) = first_word(text)
  if tag.is_empty() or tag.starts_with(`"`) or tag.contains("->") {
    fail BadLine { message: "expected a tag after {kind.word}" }
  }

  var item = Item { tag, kind }
  (states, quoted) = rest.cut('"')
  for state in states.words() {
    match state {
      "closed" if kind is :valve | :one_way => item.is_normally_closed = true
      "leaking" if kind is :valve => item.is_leaking = true
      "closed" | "leaking" => fail BadLine { message: "only a valve can be recorded as {state}" }
      else => fail BadLine {
        message: "expected closed, leaking or a description in quotes, and not {state}",
      }
    }
  }

  if quoted is some(unfinished) {
    description = unfinished.strip_suffix(`"`)
      else fail BadLine { message: "a line that has a description has to end with its quote" }
    refuse_hidden_words(description)
    item.description = description.words().list().join(" ")
  }

  item
}

// A quote inside a description may have been meant to end it, as in `"2" leaking "Suction"`. So it
// has to look like an inch mark, and what follows it mustn't look like a state or a pipe.
fn refuse_hidden_words(description: Str) {
  (_, some(after_quote)) = description.cut('"') else return

  chars = description.char_list()
  for at, char in chars {
    follows_number = at > 0 and chars[at - 1] is '0'..='9' | '¼'..='¾' | '⅛'..='⅞'
    if char == '"' and not follows_number {
      fail BadLine {
        message: "a description can only have a quote in it as an inch mark, after a number",
      }
    }
  }

  for word in ["leaking", "closed", "->"] {
    if after_quote.lower_ascii().contains(word) {
      fail BadLine {
        message: "{word} follows a quote, so it may not be meant as a part of the description",
      }
    }
  }
}

fn Register.declare(edit self, item: Item, line: Int) {
  key = unicode.name_key(item.tag)
  if @ids.get(key) is some(id) {
    fail BadLine { message: "{item.tag} is already declared on line {@lines[id]}" }
  }

  @ids[key] = @items.size
  @items.push(item)
  @lines.push(line)
}

fn Register.id_of(self, tag: Str) -> Id {
  @ids.get(unicode.name_key(tag)) else fail BadLine { message: "{tag} isn't declared" }
}

// Reads the words of a chain such as `A -> B <-> C`.
fn Register.pipes_along(self, links: [Text]) -> List<Pipe> {
  claim if succeeds { has_chain(@items, result, links) }

  is_chain = links.size >= 3 and links.size % 2 == 1
  if not is_chain {
    fail BadLine { message: "expected tags with -> or <-> between them, as in pipe P-1 -> V-2" }
  }

  var pipes = List<Pipe>()
  for at in 1..links.size by 2 {
    invariant every done in 1..at by 2 {
      has_link(@items, pipes, links[done - 1], links[done], links[done + 1])
    }

    arrow = links[at]
    if arrow != "->" and arrow != "<->" {
      fail BadLine { message: "expected -> or <->, and not {arrow}" }
    }

    (from, to) = (@id_of(links[at - 1]), @id_of(links[at + 1]))
    if from == to {
      fail BadLine { message: "a pipe can't join {@items[from].tag} to itself" }
    }

    pipes.push(Pipe { from, to, is_two_way: arrow == "<->" })
  }

  pipes
}

// The item has the tag that follows its kind, and just the states that come before any description.
spec fn is_as_written(item: Item, after_kind: Str) -> Bool {
  (tag, rest) = first_word(after_kind)
  states = rest.bytes.cut('"').0.word_list()
  item.tag == tag
    and item.is_leaking == states.has("leaking")
    and item.is_normally_closed == states.has("closed")
}

spec fn is_recorded(plant: Plant, statement: Statement) -> Bool {
  match statement {
    :nothing => true
    :item(item) => plant.items.has(item)
    :pipes(links) => has_chain(plant.items, plant.pipes, links)
  }
}

spec fn is_kept(items: [Item], pipe_lines: [PipeLine], statement: Statement) -> Bool {
  match statement {
    :nothing => true
    :item(item) => items.has(item)
    :pipes(links) => any each in pipe_lines { each.links == links }
  }
}

// Every second word is an arrow, and each arrow has its pipe.
spec fn has_chain(items: [Item], pipes: [Pipe], links: [Text]) -> Bool {
  links.size >= 3 and links.size % 2 == 1 and every at in 1..links.size by 2 {
    has_link(items, pipes, links[at - 1], links[at], links[at + 1])
  }
}

spec fn has_link(items: [Item], pipes: [Pipe], from: Str, arrow: Str, to: Str) -> Bool {
  any pipe in pipes {
    is_named(items, pipe.from, from)
      and is_named(items, pipe.to, to)
      and arrow == if pipe.is_two_way { "<->" } else { "->" }
  }
}

spec fn is_named(items: [Item], id: Id, tag: Str) -> Bool {
  id < items.size and unicode.name_key(items[id].tag) == unicode.name_key(tag)
}
