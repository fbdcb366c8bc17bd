# request_heaps

A simulated heap that gives each web request a private area. See SPEC.md.
