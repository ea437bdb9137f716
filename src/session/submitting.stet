// Carries out the line that has been typed, at Enter.

part of session

fn Session.submit(edit self, now: MonotonicTime) {
  if @editor.text().size > terminal_input_size {
    return @note("a terminal takes only {terminal_input_size.with_commas()} bytes in a line")
  }

  line = @editor.submit()
  @echo(line)
  request = commands.parse(line) catch mistake { return @note(mistake.advice) }
  match request {
    :send(text) => {
      @input.add_line(text)
      @folder.expect_reply(now)
    }
    :open(number) => @open(number)
    :search(words) => @search(words)
    :follow(parcel) => {
      @folder.follow(parcel)
      @search([parcel])
    }
    :unfollow(some(parcel)) => if not @folder.unfollow(parcel) {
      @note("{parcel} isn't being followed")
    }
    :unfollow(none) => @folder.unfollow_all()
    :mute(word) => @folder.mute(word, now)
    :unmute(word) => if not @folder.unmute(word) { @note("{word} isn't muted") }
    :counters => {
      if @folder.counters.is_empty() { @note("nothing has been folded yet") }
      @list_counters()
    }
    :quit => @quit()
    :help => for help_line in commands.help() { @note(help_line) }
  }
}

// What the commands promise. `Session.press` claims it.
spec fn was_carried_out(request: Request, before: Session, after: Session) -> Bool {
  has_sent_nothing = after.input.unsent == before.input.unsent
  match request {
    :follow(parcel) => after.folder.follows(parcel) and after.is_searching_so_far([parcel])

    // A search changes no total or counter.
    :search(words) => after.is_searching_so_far(words)
      and identical(after.folder, before.folder)
      and has_sent_nothing

    // These do as they say, and leave the earlier lines alone.
    :mute(word) | :unmute(word) => after.folder.is_muted(word) == (request is :mute(_))
      and folding.has_same_past(before.folder, after.folder)
      and has_sent_nothing
    else => true
  }
}

// The search covers just the lines that have ended by now.
spec fn Session.is_searching_so_far(self, words: [Text]) -> Bool {
  @viewer is some(viewer)
    and viewer.subject is :search(query, _)
    and query.words == words
    and query.covered == @splitter.output.count_of('\n')
}

spec fn unfollows(request: Request, parcel: Str) -> Bool {
  match request {
    :unfollow(some(named)) => folding.is_same_parcel(named, parcel)
    :unfollow(none) => true
    else => false
  }
}

spec fn mutes_or_unmutes(request: Request, word: Str) -> Bool {
  request is :mute(named) | :unmute(named) and named.lower_ascii() == word.lower_ascii()
}
