// What callers may send: one command on each line.

pub type Command = help | quit

pub type ParseError = unknown_command | usage(Text)

table Verb | arguments: Str | purpose: Str {
  help     | ""             | "list the commands"
  quit     | ""             | "end the call"
}

fn Verb.usage(self) -> Text { "{@name.upper_ascii()} {@arguments}".trim() }

pub fn help_lines() -> List<Text> { Verb.all.map(verb => "{verb.usage()}: {verb.purpose}") }

pub fn parse(line: [u8]) -> Command fails ParseError {
  text = line.utf8() else fail ParseError.unknown_command
  words = text.words().list()
  first = words.first() else fail ParseError.unknown_command
  verb = Verb.from_name(first.lower_ascii()) else fail ParseError.unknown_command
  match (verb, words[1..]) {
    (:help, []) => :help
    (:quit, []) => :quit
    else => fail ParseError.usage(verb.usage())
  }
}

expect parse(" Help ") == :help
expect parse("quit now") fails :usage("QUIT")
expect parse("") fails :unknown_command
expect parse([u8(0xff)]) fails :unknown_command
