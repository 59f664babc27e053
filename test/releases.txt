# Every combination of program, input and `must` lines that's released as a user's would be.
#
# A user's release proves the package's generic code again for their kinds of item, and can refuse
# code that passes the package's own proofs. Whether it does depends on the calls that the program
# makes, on its `must` lines and on whether it reads input.
#
# - A row's group is released by test/release_GROUP.sh. They're apart so that each script is short.
# - Its program is test/programs/PROGRAM.stet.in, which ends with its input and what it should
#   print. The ending .in keeps it out of the package's own build.
# - With the input `stdin` the program reads standard input, and with `none` its input is built in.
#
# Add a new call to every_call, and a new kind of item to item_kinds. To try another combination,
# add a row.
#
# Group   | Program               | Input | The `must` lines

# Every public call. The generic ones are made on Int, Text and a record that holds a function, and
# all but those for a plan's parts on u8 too.
large     | every_call            | none  |
large     | every_call            | none  | terminate
large     | every_call            | none  | only panic explicitly
large     | every_call            | none  | only panic explicitly, terminate
large     | every_call            | none  | not panic
large     | every_call            | none  | not panic, terminate
large     | every_call            | stdin |
large     | every_call            | stdin | terminate
large     | every_call            | stdin | only panic explicitly
large     | every_call            | stdin | only panic explicitly, terminate
large     | every_call            | stdin | not panic
large     | every_call            | stdin | not panic, terminate

# Edits across chunks, and deleting several slices, on Str, F64, Int? and a record that holds a Map.
# Deletions are also made on items that can't be copied. These kinds aren't in every_call, where
# each would be proved twelve times.
large     | item_kinds            | stdin | not panic, terminate

# The programs below are small on purpose, so don't fold them into a larger one. What a release has
# to prove, and what the prover knows as it does, depend on everything else in the program. So a
# call that's released among many may still be refused alone.

# One edit of a ChunkedList each, on a bare function, a record that holds one, and such a record
# frozen. The prover can't compare these, so they fail if an edit needs a claim about its items.
functions | delete_functions      | none  |
functions | delete_functions      | stdin | not panic, terminate
functions | delete_many_functions | none  |
functions | delete_many_functions | stdin | not panic, terminate
functions | assign_functions      | none  |
functions | assign_functions      | stdin | not panic, terminate

# One call or a few, with no ChunkedList. The first five are on Text, combine has no items, and
# plain_lists has Int, F64 and Text.
plain     | read_slice            | stdin |
plain     | read_slice            | stdin | not panic
plain     | read_slice            | stdin | not panic, terminate
plain     | read_selection        | stdin |
plain     | assign_slice          | stdin |
plain     | combine               | stdin | not panic
plain     | plain_lists           | none  |
