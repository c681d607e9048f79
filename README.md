# territory

A TCP server that moves a sales tablet from one slice of a large catalog to another. SPEC.md says what it's for.
