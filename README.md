# cmdqueue

A Stet package that plans a spacecraft's command load. SPEC.md says what it's for.
