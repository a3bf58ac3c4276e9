// What the owner sees of the disks, and of the plans to rearrange them.
import error
import json { Json }
import server/http { Request, Staff }
import server/verbs { Verbs }
import ./catalog { PageSize }
import ./history
import ./planning
import ./power { Wakeups }
import ./replay { Cost }
import ./state { Disk, Plan, Shelf, State, database }
import ./wanted_moves

pub fn add_routes(edit router: http.Router<Text>) {
  router.read("GET /disks", show_disks)
  router.read("GET /plans", list_plans)
  router.read("GET /moves", list_moves)
  router.with(http.Options { time_limit: 60s }, group => { group.write("POST /plans", plan_now) })
}

type Energy = Decimal(3)

fn joules(millijoules: Int) -> Energy { Energy.units(millijoules) }

type Power = always_awake | running | asleep

data WakeupsView { total: Int, download: Int, upload: Int, cleanup: Int }

data ShelfView { capacity: Int, used: Int }

// Only the awake disk has a `shelf`.
data DiskView {
  name: Text,
  power: Power,
  capacity: Int,
  used: Int,
  shelf: ShelfView?,
  wakeups: WakeupsView,
  joules: Energy,
}

data DisksView is Json { disks: List<DiskView> }

fn view_disk(name: Str, disk: Disk, shelf: Shelf, now: Moment) -> DiskView {
  wakeups = disk.drive?.wakeups else Wakeups {}
  DiskView {
    name,
    power: match disk.drive {
      none => :always_awake
      some(drive) => if drive.is_running(now) { :running } else { :asleep }
    },
    capacity: disk.capacity,
    used: disk.used,
    shelf: if disk.drive is none {
      ShelfView { capacity: shelf.capacity, used: shelf.used }
    } else {
      none
    },
    wakeups: WakeupsView {
      total: wakeups.total(),
      download: wakeups.download,
      upload: wakeups.upload,
      cleanup: wakeups.cleanup,
    },
    joules: joules(disk.drive?.millijoules else 0),
  }
}

fn show_disks(_: Staff<Text>, request: Request) -> DisksView {
  now = Clock.now()
  database.read(request, state => {
    rows = state.disks.all().to_list()
    DisksView { disks: rows.map(((name, disk)) => view_disk(name, disk, state.shelf, now)) }
  })
}

data CostView { wakeups: Int, joules: Energy }

fn view_cost(cost: Cost) -> CostView {
  CostView { wakeups: cost.wakeups, joules: joules(cost.millijoules) }
}

data PlanView {
  number: Int,
  proposed_at: Moment,
  downloads_replayed: Int,
  before: CostView,
  after: CostView,
  moving_joules: Energy,
  saved_joules: Energy,
  bytes: Int,
  files: Int,
  files_moved: Int,
  files_waiting: Int,
}

spec fn is_view_of(view: CostView, cost: Cost) -> Bool {
  view.wakeups == cost.wakeups and view.joules == Energy.units(cost.millijoules)
}

fn view_plan(state: State, number: Int, plan: Plan) -> PlanView {
  claim is_view_of(result.before, plan.before) and is_view_of(result.after, plan.after)
  claim result.downloads_replayed == plan.downloads
  claim result.files == plan.files and result.bytes == plan.bytes
  claim result.moving_joules == Energy.units(plan.moving_millijoules)
  claim result.saved_joules == result.before.joules - result.after.joules - result.moving_joules

  PlanView {
    number,
    proposed_at: plan.proposed_at,
    downloads_replayed: plan.downloads,
    before: view_cost(plan.before),
    after: view_cost(plan.after),
    moving_joules: joules(plan.moving_millijoules),
    saved_joules: joules(
      plan.before.millijoules - plan.after.millijoules - plan.moving_millijoules
    ),
    bytes: plan.bytes,
    files: plan.files,
    files_moved: plan.files_moved,
    files_waiting: if number == state.latest_plan { state.moves.size() } else { 0 },
  }
}

data PlansView is Json { plans: List<PlanView> }

fn list_plans(_: Staff<Text>, request: Request) -> PlansView {
  database.read(request, state => {
    rows = state.plans.all().reversed().to_list()
    PlansView { plans: rows.map(((number, plan)) => view_plan(state, number, plan)) }
  })
}

data NewPlanView { plan: PlanView? }
NewPlanView is Json { writes_null = true }

fn plan_now(_: Staff<Text>, request: Request) -> NewPlanView {
  // The history has every shelved file, so gathering it may take longer than a request's turn.
  recorded = database.read(request, state => history.gather(state))
  number = planning.make_plan(recorded) else return NewPlanView { plan: none }
  state = database.state()
  NewPlanView { plan: view_plan(state, number, error.found(state.plans.get(number))) }
}

data MoveView { name: Text, size: Int, from: Text, to: Text }

data MovesView { moves: List<MoveView>, next: Text? }
MovesView is Json { writes_null = true }

data WantedMoves is http.Query { from: Text = "", limit: PageSize = 100 }

fn list_moves(_: Staff<Text>, request: Request, wanted: WantedMoves) -> MovesView {
  database.read(request, state => {
    page = state.moves.all().page(wanted.from, wanted.limit, (name, move) => {
      source =
        wanted_moves.source_of(state, move) else panic("a move is dropped when its file changes")
      MoveView { name, size: source.size, from: source.disk, to: move.to }
    })

    MovesView { moves: page.items, next: page.next }
  })
}
