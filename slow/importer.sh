#!/bin/sh
# Runs test/importer.sh with more key types. The proofs that an importer needs are found anew for
# each type, and are hardest for these. Run it from the project's top.
MORE_CALLS='
  bytes = named.map(((name, size)) => (u8.wrap(name.size), size))
  print_everything(u8(1), bytes) catch e { Console.print("{e}") }

  lists: List<(List<Int>, Int)> = named.map(((name, size)) => ([name.size], size))
  print_everything<List<Int>>([1], lists) catch e { Console.print("{e}") }
' exec sh test/importer.sh
