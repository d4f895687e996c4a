// One round of the watcher's work: check every folder, judge every feed and publish the result.
import ./calendar { Calendar }
import ./folders { Scanner }
import ./judging
import ./ledger { Ledger }
import ./reports { Board, FolderProblem }
import ./store { Store }

pub type Watcher {
  calendar: Calendar,
  store: Store,
  book: Ledger,
  scanners: Map<Text, Scanner> = Map(),  // by the feed's name
}

pub data Round { board: Board, notices: List<Text> }

pub fn Watcher.open(take calendar: Calendar, folder: Path) -> Watcher {
  store = Store.open(folder)
  book = store.load()
  Watcher { calendar, store, book }
}

pub fn Watcher.run_round(edit self) -> Round {
  began = Clock.now()
  var problems = List<FolderProblem>()
  for _, feeds in @calendar.feeds.group_by(feed => feed.folder.display()) {
    listing = folders.list(feeds[0].folder)
    for feed in feeds {
      dates = judging.open_dates(@book, feed, listing.began)
      check = @scanners.get_or_insert(feed.name, Scanner.new()).check(listing, feed, dates)
      judging.judge_feed(edit @book, feed, check)
      if check.outcome is :failed(reason) {
        problems.push(FolderProblem { feed: feed.name, reason })
      }
    }
  }

  notices = @store.commit(edit @book, @calendar.zone)
  board = reports.board(@calendar, @book, problems, began)
  @store.show(board.text)
  Round { board, notices }
}
