// A busy permit counter, to time as a whole program. What it prints doesn't depend on where objects
// are placed, so two builds can be compared. Its arguments, which may be left out, are the number
// of forms and how many objects a request makes in each turn.

import random
import request_heaps { Heap, Ref, Request }

const record_count = 20_000
const open_count = 64
const objects_per_form = 3000
const objects_per_record = 8

// A form that's being handled. Its objects make two chains: the record, and the temporary ones.
type Form {
  request: Request,
  plot: Int,
  size: Int,
  will_abort: Bool,
  next_kept: Int,
  made: Int = 0,
  record: Ref? = none,
  previous: Ref? = none,
}

type Counter { heap: Heap, rng: random.Rng, checksum: u64 = 0, freed_bytes: Int = 0 }

// Makes an object with 1 to 4 slots and 8 to 64 bytes of data, whose first and last slots point at
// `link`.
fn Counter.new_object(edit self, request: Request, link: Ref?) -> Ref {
  bits = @rng.next()
  slots = 1 + Int(bits & 3)
  object = @heap.allocate(request, slots, bytes: 8 + Int((((bits >> 8) & 0xffff) * 57) >> 16))
  edit data = @heap.data(request, object)
  data.fill(u8.wrap(bits))
  data.store_le64(0, bits)
  @heap.store(request, object, 0, link)
  @heap.store(request, object, slots - 1, link)
  object
}

fn Counter.read_data(edit self, request: Request, object: Ref) {
  data = @heap.data(request, object)
  @checksum = @checksum *% 31 +% data.load_le64(0) +% u64(data[data.size - 1])
}

fn Counter.add_first_record(edit self, plot: Int) {
  request = @heap.begin()
  var record: Ref? = none
  for _ in 0..objects_per_record { record = @new_object(request, record) }
  @heap.store(request, @heap.shared_object(request), plot, record)
  _ = @heap.end(request)
}

// Opens a request, and reads the record that its form will replace.
fn Counter.begin_form(edit self) -> Form {
  request = @heap.begin()
  plot = @rng.below(record_count)
  var link = @heap.load(request, @heap.shared_object(request), plot)
  while link is some(object) {
    @read_data(request, object)
    link = @heap.load(request, object, 0)
  }

  Form {
    request,
    plot,
    size: @rng.between(objects_per_form - 300, objects_per_form + 300),
    will_abort: @rng.below(20) == 0,
    next_kept: @rng.below(objects_per_form / objects_per_record),
  }
}

fn Counter.take_turn(edit self, edit form: Form, turn_size: Int) {
  request = form.request
  end = min(form.made + turn_size, form.size)
  for n in form.made..end {
    if n == form.next_kept {
      form.record = @new_object(request, form.record)
      form.next_kept += objects_per_form / objects_per_record + @rng.between(-150, 150)
    } else {
      object = @new_object(request, form.previous)
      form.previous = object
      if n % 4 == 0 and @heap.load(request, object, 0) is some(earlier) {
        @read_data(request, earlier)
      }
    }
  }

  form.made = end
}

fn Counter.finish_form(edit self, form: Form) {
  if form.will_abort {
    @freed_bytes += @heap.abort(form.request)
  } else {
    @heap.store(form.request, @heap.shared_object(form.request), form.plot, form.record)
    @freed_bytes += @heap.end(form.request)
  }
}

fn number_argument(at: Int, default: Int) -> Int {
  args = Env.args()
  arg = args.get(at) else return default
  arg.to_int() else panic("the arguments are numbers")
}

fn main() {
  form_count = number_argument(0, default: 100_000)
  turn_size = number_argument(1, default: 50)
  heap = Heap.new(64 << 20, shared_slots: record_count)
  var counter = Counter { heap, rng: random.new(1) }
  for plot in 0..record_count { counter.add_first_record(plot) }

  var forms = List.filled_by(min(open_count, form_count), _ => counter.begin_form())
  var begun = forms.size
  while not forms.is_empty() {
    for at in reverse 0..forms.size {
      counter.take_turn(edit forms[at], turn_size)
      if forms[at].made < forms[at].size { continue }
      counter.finish_form(forms[at])
      if begun < form_count {
        forms[at] = counter.begin_form()
        begun += 1
      } else {
        forms.swap_remove(at)
      }
    }
  }

  _ = counter.heap.collect()
  stats = counter.heap.stats()
  Console.print("checksum {counter.checksum}, {counter.freed_bytes} private bytes freed")
  Console.print("{stats.public_bytes} public bytes, {stats.aborted_requests} forms aborted")
  Console.print("{stats.collections} collections")
}
