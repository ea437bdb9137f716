// A typed line that begins with a colon is for the relay, and any other is for the service.

pub type Request =
  | send(Text)
  | open(Int)
  | search(List<Text>)
  | follow(Text)
  | unfollow(Text?)
  | mute(Text)
  | unmute(Text)
  | counters
  | quit
  | help

pub data Mistake { advice: Text }

table Command | usage: Str           | purpose: Str {
  open        | ":open NUMBER"       | "read the latest lines that a counter has folded"
  search      | ":search WORD..."    | "find the lines so far that have all the words"
  follow      | ":follow PARCEL"     | "search for it, and show each later line that names it"
  unfollow    | ":unfollow [PARCEL]" | "stop following it, or all of them"
  mute        | ":mute WORD"         | "fold the later lines that have the word into a counter"
  unmute      | ":unmute WORD"       | "stop muting it"
  counters    | ":counters"          | "list every counter"
  quit        | ":quit"              | "stop the service, and leave"
  help        | ":help"              | "list these commands"
}

pub fn parse(line: Str) -> Request {
  rest = line.strip_prefix(":") else return :send(line)
  if rest.starts_with(":") { return :send(rest) }

  words = rest.words().list()
  name = words.first() else "help"
  command = Command.all.first_where(each => each.is_called(name))
    else fail Mistake { advice: "there's no command :{name}. Try :help" }
  operands = words[min(words.size, 1)..]
  match (command, operands) {
    (:open, [word]) if word.trim_prefix("#").to_int() is some(number) => :open(number)
    (:search, [_, ..]) => :search(operands.map(word => word))
    (:follow, [parcel]) => :follow(parcel)
    (:unfollow, [parcel]) => :unfollow(parcel)
    (:unfollow, []) => :unfollow(none)
    (:mute, [word]) => :mute(word)
    (:unmute, [word]) => :unmute(word)
    (:counters, []) => :counters
    (:quit, []) => :quit
    (:help, []) => :help
    else => fail Mistake { advice: "usage: {command.usage}" }
  }
}

// A first letter will do, except that :u is :unfollow, and a slip of the finger mustn't run :quit.
fn Command.is_called(self, name: Str) -> Bool {
  name == @name or (name == @name[..1] and self is not :unmute | :quit)
}

pub fn help() -> List<Text> {
  Command.all.map(command => help_line(command.usage, command.purpose)) + [
    help_line("::TEXT", "send :TEXT to the service"),
    help_line("Ctrl-C", "interrupt the service"),
  ]
}

fn help_line(usage: Str, purpose: Str) -> Text { "{usage.pad_end(20)}{purpose}" }

expect parse(" status :all ") == :send(" status :all ")
expect parse("::follow") == :send(":follow")
expect parse(":follow  PK7 ") == :follow("PK7")
expect parse(":o #12") == :open(12)
expect parse(":open x") fails Mistake { advice: "usage: :open NUMBER" }
expect parse(":s failed  York") == :search(["failed", "York"])
expect parse(":search") fails Mistake { advice: "usage: :search WORD..." }
expect parse(":u") == :unfollow(none)
expect parse(":m  Ink ") == :mute("Ink")
expect parse(":unmute Ink") == :unmute("Ink")
expect parse(":u Ink") == :unfollow("Ink")
expect parse(":") == :help
expect parse(":follow") fails Mistake { advice: "usage: :follow PARCEL" }
expect parse(":é") fails Mistake { advice: "there's no command :é. Try :help" }
expect parse(":quit") == :quit
expect parse(":q") fails Mistake { .. }
