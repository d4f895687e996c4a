// The watcher works in rounds. Each checks every folder, judges every feed and publishes the
// result.
import tasks
import ./calendar { Calendar }
import ./folders { Scanner }
import ./hints { Hints }
import ./judging
import ./ledger { Ledger }
import ./reports { Board, FolderProblem }
import ./store { Store }

pub type Watcher {
  calendar: Calendar,
  store: Store,
  book: Ledger,
  hints: Hints,
  scanners: Map<Text, Scanner> = Map(),  // by the feed's name
}

pub data Round { board: Board, notices: List<Text>, next_change: Moment? }

pub fn Watcher.open(take calendar: Calendar, folder: Path) -> Watcher {
  store = Store.open(folder)
  book = store.load()
  Watcher { calendar, store, book, hints: Hints.open() }
}

// Runs rounds until the task is canceled, with at most `poll` between one and the next.
pub fn Watcher.watch(edit self, poll: Duration) {
  while not tasks.is_canceled() {
    // The watches begin before the listings, so that no file can come unseen between the two.
    @hints.follow(@calendar.feeds)

    // A listing that was cut short by a signal would look like a folder that can't be read.
    round = tasks.uncanceled(forever, () => @run_round()) catch e {
      // A full disk may be just what's stopping the exports, so this is no time to give up.
      Log.line("can't save, and will try again: {e}")
      @hints.wait(@calendar.feeds, poll)
      continue
    }

    for notice in round.notices { Console.print(notice) }
    pause = if round.next_change is some(moment) { min(poll, moment - Clock.now()) } else { poll }
    @hints.wait(@calendar.feeds, pause)
  }
}

pub fn Watcher.run_round(edit self) -> Round {
  began = Clock.now()
  var problems = List<FolderProblem>(), changes = List<Moment>()
  for _, feeds in @calendar.feeds.group_by(feed => feed.folder.display()) {
    listing = folders.list(feeds[0].folder)
    for feed in feeds {
      dates = judging.open_dates(@book, feed, listing.began)
      edit scanner = @scanners.get_or_insert(feed.name, Scanner.new())
      check = scanner.check(listing, feed, dates, @hints.unclosed_in(feed.folder))
      judging.judge_feed(edit @book, feed, check)
      if judging.next_change(@book, feed, check) is some(moment) { changes.push(moment) }
      if check.outcome is :failed(reason) {
        problems.push(FolderProblem { feed: feed.name, reason })
      }
    }
  }

  notices = @store.commit(edit @book, @calendar.zone)
  board = reports.board(@calendar, @book, problems, began)
  @store.show(board.text)
  Round { board, notices, next_change: changes.min() }
}
