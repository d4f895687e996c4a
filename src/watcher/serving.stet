// How the watcher carries out an operator's command.
part of watcher

// Returns none if no command was waiting.
fn Watcher.serve_command(edit self) -> Ending? {
  taken = try (inbox.take_next(@store.folder) catch e {
    Log.line("can't look for commands: {e}")
    none
  })

  reply = @carry_out(taken.request)
  @print_notices()
  taken.answer(reply) catch e { Log.line("can't answer a command: {e}") }
  reply.ending
}

// Makes an operator's change, and then runs a round.
pub fn Watcher.carry_out(edit self, request: Request) -> Reply {
  // It's only done once the change is saved, a check has followed, and no notice is still owed.
  claim if result.ending is :done {
    Watcher.run_round returned _ and @store.has_saved(@book) and @book.outbox.is_empty()
  }

  // A command that's refused or can't be saved leaves nothing for a later round to save.
  claim if result.ending is :refused(_) | :not_saved(_) | :maybe_saved(_) {
    identical(@book, old @book)
  }

  claim if result.ending is :refused(_) {
    Store.save never called and Watcher.run_round never called
  }

  // The change is made to a copy, so that no later round can save one that has failed.
  var signed = copy @book
  request.apply(edit signed, @calendar, Clock.now()) catch e {
    return Reply { ending: :refused(e.why) }
  }

  @store.save(signed) catch e { return Reply { ending: @take_back(e) } }
  @book = signed
  ending: Ending = {
    _ = @run_round()
    Ending.done
  } catch e {
    Ending.unfinished("{e}")
  }

  Reply { ending, notices: @unprinted }
}

// Only a failure of an unknown kind can come after the ledger's file was replaced.
fn Watcher.take_back(edit self, failure: io.Error) -> Ending {
  if failure.reason == :other {
    @store.save(@book) catch _ { return :maybe_saved("{failure}") }
  }

  :not_saved("{failure}")
}
