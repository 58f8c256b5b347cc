// Four days of mapping on one charge. The map view has a bug and redraws without end, which runs
// the battery flat. It can't go faster than its tap allows, though, and the final upload still gets
// out. Then come the same four days with a floor on the map, which keeps the other apps going.
import reserves { Compute, Energy, Handheld, Job, Kernel, Radio, ReserveId, Source, TaskId }
import reserves { Power, hour, joule, millijoule, milliwatt, minute, second }

// Each app is given its job again every ten minutes, if it has finished the last one.
data App { name: Text, task: TaskId, job: Job }

fn add_reserve(edit kernel: Kernel, from: Source, rate: Power) -> ReserveId {
  reserve = kernel.add_reserve()
  _ = kernel.add_tap(from, reserve, rate)
  reserve
}

fn add_apps(edit kernel: Kernel, map_floor: Energy) -> List<App> {
  survey = add_reserve(edit kernel, :battery, 60 * milliwatt)
  reports = add_reserve(edit kernel, :battery, 8 * milliwatt)
  map = add_reserve(edit kernel, :battery, 110 * milliwatt)
  tiles = add_reserve(edit kernel, :reserve(map), 10 * milliwatt)  // The map shares its power.
  kernel.set_floor(map, map_floor)

  take_photos = Compute { power: 400 * milliwatt, time: 30 * second }
  redraw = Compute { power: 900 * milliwatt, time: 10 * minute }
  [
    App { name: "survey", task: kernel.add_task(survey), job: :compute(take_photos) },
    App { name: "map", task: kernel.add_task(map), job: :compute(redraw) },
    App { name: "reports", task: kernel.add_task(reports), job: :send(200 * millijoule) },
    App { name: "tiles", task: kernel.add_task(tiles), job: :send(900 * millijoule) },
  ]
}

// Returns the number of times that the radio started.
fn run_for_half_a_day(edit kernel: Kernel, apps: [App]) -> Int {
  var starts = 0
  for _ in 0..12 * hour by 10 * minute {
    for app in apps {
      if kernel.job(app.task) is none { kernel.submit(app.task, app.job) }
    }

    deadline = kernel.now() + 10 * minute
    while kernel.next_event(deadline) is some(event) {
      match event {
        :radio_started => starts += 1
        :cut_off(_) => Console.print("The map was cut off after {kernel.now() / hour} hours.")
        :finished(_) | :unaffordable(_) => {}
      }
    }
  }

  starts
}

fn print_row(cells: [Text]) {
  Console.print(cells.map(cell => cell.pad_start(10)).join(""))
}

fn joules(energy: Energy) -> Text { "{energy / joule} J" }

fn show_four_days(map_floor: Energy) {
  radio = Radio { startup_cost: 9500 * millijoule, awake_for: 20 * second }
  var kernel = Kernel.new(Handheld { charge: 36_000 * joule, emergency: 60 * joule, radio })
  apps = add_apps(edit kernel, map_floor)

  Console.print("What's left, what each app has spent, and radio starts in each half day:")
  print_row(["hour", "battery", "emergency"] + apps.map(app => app.name) + ["starts"])
  for _ in 0..8 {
    starts = run_for_half_a_day(edit kernel, apps)
    left = ["{kernel.now() / hour}", joules(kernel.battery()), joules(kernel.emergency())]
    print_row(left + apps.map(app => joules(kernel.spent_by(app.task))) + ["{starts}"])
  }

  upload = kernel.add_emergency_task()
  kernel.submit(upload, :send(45 * joule))
  if kernel.run_until(kernel.now()).has(:finished(upload)) {
    Console.print("The final upload was sent, with {joules(kernel.emergency())} to spare.")
  } else {
    Console.print("The final upload couldn't be sent.")
  }
}

fn main() {
  show_four_days(map_floor: 0)
  Console.print("\nThe same four days, with a 6000 J floor on the map.")
  show_four_days(map_floor: 6000 * joule)
}
