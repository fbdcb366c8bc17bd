// An online permit counter. Checking a form makes thousands of temporary objects, and only the
// applicant's record outlasts the request.

import request_heaps { Heap, Ref, Request }

// The shared object has a slot for each plot of land, which holds the latest application for it.
const plot_count = 16

const checks_per_form = 3000

data Form { plot: Int, applicant: Text, height: Int }
data TooTall {}

fn new_text(edit heap: Heap, request: Request, text: Str) -> Ref {
  object = heap.allocate(request, bytes: text.size)
  heap.data(request, object).copy_from(text)
  object
}

fn handle_form(edit heap: Heap, request: Request, form: Form) {
  // A record points at the applicant's name, and has the building's height as its data.
  record = heap.allocate(request, slots: 1, bytes: 4)
  heap.store(request, record, 0, new_text(edit heap, request, form.applicant))
  heap.data(request, record).store_le32(0, u32(form.height))

  // Each check points at the record and at the check before it. Nothing shared points at them.
  var previous: Ref? = none
  for _ in 0..checks_per_form {
    check = heap.allocate(request, slots: 2, bytes: 8)
    heap.store(request, check, 0, record)
    heap.store(request, check, 1, previous)
    previous = check
  }

  if form.height > 12 { fail TooTall {} }

  // This makes the record and the name public.
  heap.store(request, heap.shared_object(request), form.plot, record)
}

fn print_applications(edit heap: Heap, request: Request) {
  for plot in 0..plot_count {
    record = heap.load(request, heap.shared_object(request), plot) else continue
    name = heap.load(request, record, 0) else panic("every record has a name")
    height = heap.data(request, record).load_le32(0)
    Console.print("plot {plot}: {heap.data(request, name).utf8_lossy()}, {height} m")
  }
}

fn main() {
  var heap = Heap.new(1 << 20, shared_slots: plot_count)
  forms = [
    Form { plot: 3, applicant: "Ann", height: 7 },
    Form { plot: 5, applicant: "Bo", height: 40 },
    Form { plot: 9, applicant: "Cy", height: 4 },
    Form { plot: 3, applicant: "Dee", height: 9 },
  ]

  for form in forms {
    outcome = heap.serve((edit inner, request) => {
      handle_form(edit inner, request, form)
      "accepted, leaving {inner.stats().private_bytes} private bytes to discard"
    }) catch TooTall(_) {
      "refused"
    }

    stats = heap.stats()
    Console.print("{form.applicant}: {outcome}")
    Console.print("  now {stats.private_bytes} bytes are private, and {stats.public_bytes} public")
  }

  Console.print("a collection frees {heap.collect()} bytes, since Dee's record replaced Ann's")
  heap.serve((edit inner, request) => print_applications(edit inner, request))
}
