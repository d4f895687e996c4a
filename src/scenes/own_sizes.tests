// A feed's usual size comes only from its own files. The sizes matter in every scene here: they're
// far enough apart that a file would get another verdict, or minimum, by the other feed's.
import server/scenarios { wait }
import ../main { with_calendar }
import ./helpers/calendars { any_suffix, calendar, every_day, feed }
import ./helpers/files { deliver }
import ./helpers/runs { check, give, wait_past, watch }
import ./helpers/state { board_has, notices, notices_for }

// Runs the scene with the two feeds in each order.
fn with_orders_and_stock(scene: fn()) {
  names: List<Str> = each(["orders", "stock"], ["stock", "orders"])
  with_calendar(calendar(names.map(name => feed(every_day, name))), scene)
}

// The day's two files come at 09:00. It returns at 11:00.
fn deliver_both(day: Int, orders: Size, stock: Size) {
  wait_past(day, "09:00")
  deliver(day, orders)
  deliver(day, stock, feed: "stock")
  wait_past(day, "11:00")
}

fn is_on_time(day: Int, name: Str) -> Bool {
  notices_for(day, name) is [only] and only.starts_with("11:00:00 waiting -> on time: ")
}

fn is_too_small(day: Int, name: Str, minimum: Str) -> Bool {
  notices_for(day, name) is [only]
    and only.starts_with("11:00:00 waiting -> TOO SMALL: ")
    and only.ends_with(", expected at least {minimum}")
}

test "a small feed isn't held to a large feed's usual size" with scenarios {
  with_orders_and_stock(() => {
    for day in 1..=2 {
      deliver_both(day, orders: 10_000, stock: 100)
      expect check().exit_code == 0
      expect is_on_time(day, "orders") and is_on_time(day, "stock")
    }
  })
}

test "a large feed's cut-off file doesn't pass by a small feed's usual size" with scenarios {
  with_orders_and_stock(() => {
    deliver_both(1, orders: 100, stock: 10_000)
    expect check().exit_code == 0
    deliver_both(2, orders: 100, stock: 4999)
    expect check().exit_code == 1
    expect is_on_time(2, "orders") and is_too_small(2, "stock", "5,000")
  })
}

test "each feed has its own usual size when one check finds all their files" with scenarios {
  with_orders_and_stock(() => {
    deliver_both(1, orders: 10_000, stock: 100)
    deliver_both(2, orders: 10_000, stock: 100)
    deliver_both(3, orders: 10_000, stock: 49)
    expect check().exit_code == 1
    expect [1, 2, 3].all(day => is_on_time(day, "orders"))
    expect is_on_time(1, "stock") and is_on_time(2, "stock") and is_too_small(3, "stock", "50")
  })
}

test "accepting one feed's file as its usual size leaves the other's as it was" with scenarios {
  with_orders_and_stock(() => {
    deliver_both(1, orders: 10_000, stock: 10_000)
    expect check().exit_code == 0
    deliver_both(2, orders: 1000, stock: 1000)
    expect check().exit_code == 1
    expect is_too_small(2, "orders", "5,000") and is_too_small(2, "stock", "5,000")

    _ = give("accept --usual", "2027-03-02 'old columns dropped'")
    deliver_both(3, orders: 1000, stock: 1000)
    expect check().exit_code == 1 and board_has("2 TOO SMALL")
    expect is_on_time(3, "orders")
    expect is_too_small(2, "stock", "5,000") and is_too_small(3, "stock", "5,000")
  })
}

test "a running watcher keeps the feeds' sizes apart, and so does a command that it carries out"
    with scenarios {
  with_orders_and_stock(() => {
    _ = watch()
    deliver_both(1, orders: 10_000, stock: 400_000)
    deliver_both(2, orders: 1000, stock: 400_000)
    expect board_has("1,000 bytes, expected at least 5,000")
    _ = give("accept --usual", "2027-03-02 'old columns dropped'")

    // Each file is one byte short of its own feed's minimum.
    deliver_both(3, orders: 499, stock: 199_999)
    expect notices_for(3, "orders") + notices_for(3, "stock") == [
      "09:00:05 waiting -> TOO SMALL: FILE, 499 bytes, expected at least 500",
      "09:00:05 waiting -> TOO SMALL: FILE, 199,999 bytes, expected at least 200,000",
    ]
  })
}

test "a file that matches two feeds only sets the usual size of the one that it goes to"
    with scenarios {
  feeds = [feed(pattern: any_suffix), feed(name: "more", pattern: `*{YYYY-MM-DD}*`)]
  with_calendar(calendar(feeds), () => {
    deliver(1, 10_000)
    wait(1m)
    _ = check()
    deliver(1, 100, suffix: "_b")
    wait(1m)
    _ = check()
    expect notices() == ["#1 03-01 waiting -> on time", "#2 more 2027-03-01 waiting -> on time"]
  })
}
