// Soak-tests a pretend shop, finds that it leaks, and then runs the suggested workload to find
// where.
import leakfinder { Count, Plan, Reading }
import random

const operations: List<Text> = ["browse", "add_to_cart", "checkout"]
const heap_limit = 2_000_000_000

// The shop has a cache of 200 MB, makes a lot of garbage, and leaks 900 bytes for each checkout.
type Shop { rng: random.Rng, cache: Int = 0, garbage: Int = 0, leaked: Int = 0 }

// Does a minute's work, and returns the size of the heap.
fn Shop.serve(edit self, counts: [Count]) -> Int {
  @cache += (200_000_000 - @cache) / 30
  @leaked += 900 * counts[2]
  @garbage += 40_000 * counts.sum()
  if @garbage > 300_000_000 { @garbage = @rng.below(20_000) }
  100_000_000 + @cache + @leaked + @garbage
}

// Starts the shop afresh, and reads its heap once a minute.
fn soak_test(workload: [List<Count>]) -> List<Reading> {
  var shop = Shop { rng: random.new(1) }
  List.filled_by(workload.size, minute => {
    counts = workload[minute]
    Reading { at: Moment.epoch() + 1m * minute, level: shop.serve(counts), counts }
  })
}

// A day of traffic, in which every customer adds three things to the cart and checks out.
fn usual_workload() -> List<List<Count>> {
  var rng = random.new(2)
  List.filled_by(24 * 60, _ => {
    customers = rng.between(0, 200)
    [rng.between(0, 1600), 3 * customers, customers]
  })
}

fn planned_workload(plan: Plan) -> List<List<Count>> {
  var workload = List<List<Count>>()
  for _ in 0..plan.rounds {
    for phase in plan.phases {
      counts = operations.map(name => {
        rate = phase.mix.first_where(rate => rate.operation == name) else return 0
        Count(rate.per_minute.round().to_int() else panic("the rates are small"))
      })

      workload.grow_by(plan.phase_length / 1m, counts)
    }
  }

  workload
}

fn main() {
  first = leakfinder.analyze(operations, soak_test(usual_workload()), limit: heap_limit)
  Console.print(first.summary("bytes"))

  if first.verdict is :leak(leak) and leak.plan is some(plan) {
    second = leakfinder.analyze(operations, soak_test(planned_workload(plan)))
    Console.print("\nAfter doing that:\n{second.summary("bytes")}")
  }
}
