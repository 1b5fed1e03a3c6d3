# lineheap
A heap that holds a text editor's lines in one array of 64 kilobytes. SPEC.md says what it has to do.
