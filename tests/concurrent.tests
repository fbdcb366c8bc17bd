// Requests that run as tasks, and take turns with one heap.

import request_heaps { Heap, Problem, Ref, Request, Stats, page_bytes }
import sim
import tasks
import ./scattered { record_offsets, scatter }

type Counter { heap: Heap }

shared port Permits = Counter { draft, file, number, finish, pack, attach, audit, abort, stats }

data Visit { request: Request, record: Ref }

fn Counter.draft(edit self, number: u8) -> Visit fails Problem {
  request = @heap.begin()
  record = @heap.allocate(request, bytes: 1)
  @heap.data(request, record).fill(number)
  for _ in 0..50 {
    @heap.data(request, @heap.allocate(request, bytes: 40)).fill(255)
  }

  Visit { request, record }
}

// Puts a visit's record in the one shared slot, and returns the record that was there.
fn Counter.file(edit self, visit: Visit) -> Ref? fails Problem {
  shared = @heap.shared_object(visit.request)
  replaced = @heap.load(visit.request, shared, 0)
  @heap.store(visit.request, shared, 0, visit.record)
  _ = @heap.collect()
  replaced
}

fn Counter.number(self, visit: Visit, record: Ref) -> u8 fails Problem {
  @heap.data(visit.request, record)[0]
}

fn Counter.finish(edit self, visit: Visit) -> Int fails Problem { @heap.end(visit.request) }

fn Counter.abort(edit self, visit: Visit) {
  _ = @heap.abort(visit.request) catch _ { return }
}

fn Counter.stats(self) -> Stats { @heap.stats() }

fn Counter.pack(edit self) -> Int { @heap.pack() }

fn Counter.attach(edit self, visit: Visit, number: u8) -> Ref fails Problem {
  attachment = @heap.allocate(visit.request, bytes: 65_536)
  @heap.data(visit.request, attachment).fill(number)
  attachment
}

// Checks the scattered heap's records, and returns how often it has been packed.
fn Counter.audit(edit self) -> Int fails Problem {
  _ = record_offsets(edit @heap)
  @heap.stats().packs
}

// Returns the number of the record that this one replaced, or 0.
fn apply_for_permit(number: u8) -> u8 {
  _ = tasks.sleep(Duration.from_ms(Sim.below(5)))
  visit = Permits.draft(number)
  _ = tasks.sleep(Duration.from_ms(Sim.below(5)))
  replaced = Permits.file(visit)
  _ = tasks.sleep(Duration.from_ms(Sim.below(5)))
  replaced_number = if replaced is some(record) { Permits.number(visit, record) } else { 0 }
  expect Permits.number(visit, visit.record) == number
  expect Permits.finish(visit) == 50 * 48
  replaced_number
}

fn apply_between_packs(number: u8) -> u8 {
  _ = tasks.sleep(Duration.from_ms(Sim.below(20)))
  _ = Permits.pack()
  replaced_number = apply_for_permit(number)
  _ = Permits.pack()
  replaced_number
}

test "requests that replace each other's records each read the one that they found, packed or not" {
  numbers: List<u8> = [1, 2, 3, 4, 5, 6]
  is_packed = each(false, true)
  with Permits = Counter { heap: Heap.new(8 * page_bytes) } {
    replaced = simulate(only: [], () => tasks.map(numbers, number => {
      if is_packed { apply_between_packs(number) } else { apply_for_permit(number) }
    }))

    // One request found the slot empty, and no record was replaced twice.
    expect replaced.has(0) and replaced.all(number => number <= 6)
    expect Set.of(replaced).size == numbers.size
  }
}

test "requests keep what they wrote while one's attachment has the heap pack itself" {
  numbers: List<u8> = [1, 2, 3, 4, 5, 6]
  with Permits = Counter { heap: scatter(Heap.new(1 << 20, auto_pack: true)) } {
    _ = simulate(only: [], () => tasks.map(numbers, number => {
      _ = tasks.sleep(Duration.from_ms(Sim.below(5)))
      visit = Permits.draft(number)
      _ = tasks.sleep(Duration.from_ms(Sim.below(5)))
      attachment = Permits.attach(visit, number)
      _ = tasks.sleep(Duration.from_ms(Sim.below(5)))
      expect Permits.number(visit, visit.record) == number
      expect Permits.number(visit, attachment) == number
      expect Permits.finish(visit) == 16 + 50 * 48 + 65_544
    }))

    expect Permits.audit() == 1
  }
}

unique type Form { visit: Visit } cleanup Permits.abort(visit)

test "forms that panic outside the port are aborted, and the others go on" {
  numbers: List<u8> = [1, 2, 3, 4, 5, 6]
  sim.allow_panics(3)
  with Permits = Counter { heap: scatter(Heap.new(1 << 20, auto_pack: true)) } {
    finished = simulate(only: [], () => tasks.map(numbers, number => {
      tasks.isolated(() => {
        form = Form { visit: Permits.draft(number) }
        _ = tasks.sleep(Duration.from_ms(Sim.below(5)))
        attachment = Permits.attach(form.visit, number)
        _ = tasks.sleep(Duration.from_ms(Sim.below(5)))
        if number % 2 == 0 { panic("this form has a bug") }
        expect Permits.number(form.visit, attachment) == number
        Permits.finish(form.visit) > 0
      }) catch tasks.StopReport(_) {
        false
      }
    }))

    stats = Permits.stats()
    expect finished == numbers.map(number => number % 2 == 1)
    expect stats.open_requests == 0 and stats.aborted_requests == 3 and stats.private_bytes == 0
    expect Permits.audit() == 1
  }
}
