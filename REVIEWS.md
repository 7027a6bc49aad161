# Reviews

## 2027-01-09, of 7549a9f
**No bug found.**

### What was tried
Mostly from a separate program that imports the package. The README's first example, the demo and
the benchmark also do as it says.
- **Limits.** 4,000 more drawn trees against the model, with denser groups and a value at the top of
  every boundary, so that one that appears out of turn is seen. They mixed limits, failures, late
  answers and giving up.
- **Time.** Nine shapes over JSON at 50,000 and 500,000 holes, such as a backlog that grows while
  it's sent, ordered groups nested through fills, one very wide section, and a late answer for every
  hole. Also one message of 16,000 flat fill-ins. All grew in step with their size.
- **Depth.** 50,000 levels of each kind of tree, and of a fallback, a notice and a stand-in, in main,
  in a task and in a development build. A message a million levels deep, given to two receivers and
  then repeated. A forged fallback two million levels deep.
- **JSON.** Optionals, the largest integers, infinity, odd text, tuples, maps, raw JSON and values
  140 levels deep, in both forms and on each side of the switch. Messages that are cut short or
  have a missing or wrong field were refused.
- Values that can't be copied, and a limit that's negative or huge.

### For the owner to decide
Each of these was seen, and each fits README.md or NOTES.md, but could hurt a user. Rows here are
400 bytes each, the first is filled last, and every flush has a limit of 1.

1. **A limit does nothing for rows that haven't been sent as placeholders.** The page is a boundary
   with a spinner around an ordered group of 2,000 bare holes. All the rows come in one fill-in of
   834 KB, which is the ticket's own complaint. So they do without the boundary, and in the README's
   recipe for a list of unknown length, if "page 1" has 2,000 rows. With a boundary around each row,
   the first row comes in a message of 466 bytes. The ticket says that a fill-in is never split, but
   should README.md say how to build a page so that a limit helps?
2. **An all-together group goes over the limit by any amount.** A group of 2,000 rows comes as one
   message of 2,000 fill-ins and 887 KB. This is the open question in NOTES.md.
3. **The order of the fills can decide whether a client in another language can read a message.**
   Each level of a tree is three levels of JSON, and the flat form only starts past 100. A thread of
   45 replies that become due together nests 139 levels of JSON, and one of 100 nests 304. Some
   readers stop at 64, 100 or 128 by default, though none of those was run here. Stet's and Python's
   read these. Should the flat form start sooner?
4. **`flush(limit: n)` panics if n is `Int.max_value()`,** which is a common way to say "no limit".
   A limit can't be above 2^56. README.md named only a negative one.

Two more are as you've already ruled:
- **A late answer can keep a stream from ending.** The page is a section around a and b, and then a
  boundary around c. Fail a, fill b late with the hole x, and fill c with the hole x. That last fill
  is refused, and the receiver stays at "sorry (c)". Without the late fill, the stream completes
  once x is filled.
- **A receiver can call a mix of two senders' trees complete.** Two senders have the same page of
  two rows. Given messages 0 and 1 from the first and message 2 from the second, it shows a row from
  each, with no error.

## 2027-01-09, of ba40622
**Two small bugs,** both against README.md's "Over JSON, one value can nest 140 levels deep". They
need unusually deep values, and neither shows a wrong tree. None was found in what's revealed when.

### Bugs
Each message is written by `json.encode_deep` and read by `json.decode`, as README.md says.

1. **A `json.Tree` value of 101 to 140 levels is sent without an error, and can't be read.**
   - *Input.* A `Sender<json.Tree>` whose page is a boundary around a and another around b. Deliver
     the outline. Fill a with a leaf whose value is the number 1 inside 101 lists, built by hand or
     by `json.parse_with` with a `max_depth` of 140. Deliver, fill b with a null, and deliver.
   - *Right answer.* Both values arrive, since 101 is under 140. Even for a deeper value, the only
     failure that README.md names is `TooDeep`, which the sending side would see.
   - *What it did.* Message 1 is written, but reading it fails with
     `"fill_ins[0].content[0].node[0]": isn't valid`. Message 2 is then refused as out of sequence.
     The sender is complete, and the receiver shows neither value. It's the same in a fallback and
     in the flat form. 100 lists arrive. Stet can't decode such a `json.Tree` by itself either.
2. **With a value of 80 levels, the order of the fills decides whether the tree arrives.**
   - *Input.* The values are `type Expr = lit(Int) | neg(Neg)`, with `data Neg { of: List<Expr> }`.
     The page is an ordered group of a boundary around "post" and another around "0". Fill each of
     "0" to "98" with a node that has a boundary around the next hole, and "99" with a leaf whose
     value is a `lit` inside 80 `neg`s. Fill "post" with no trees, first or last. Deliver after each
     fill.
   - *Right answer.* The same complete tree in both orders, as SPEC.md says, since 80 is under 140.
     README.md doesn't say what a value's level is. This one is 80 `Expr`s and 241 levels of JSON,
     and the 140 `Node`s that tests/wire.tests sends are 280 levels of JSON.
   - *What it did.* With "post" first, both ends are complete. With it last, writing the final
     message fails with `TooDeep`, so the sender is complete and the receiver never is. 77 `neg`s
     arrive.

### What was tried
All from a separate program that imports the package, except the package's own tests and release.
- **The version before limits** (58613b6), on 17,560 drawn pages with failures, late answers, giving
  up, refused calls and odd names. Plain flushes gave the same 81,911 messages, byte for byte, and
  every call gave the same answer. The old receiver accepted limited flushes and showed the same.
- **A client in Python,** written to README.md's two forms, that only patches from the fill-ins. It
  matched `view` after each of 12,382 limited messages, which had 269 flat fill-ins.
- **JavaScript and Wasm.** 448 of those drawn pages passed on both. So did the package's tests, but
  for the one of 50,000 levels, which is promised only natively, and the demo's, which Wasm skips.
- **Shipping.** `stet release` passes for the package, and for a program with its own type of value.
- **More values over JSON.** Decimals, bytes, sets, times, empty records, fields named like the
  message's own, a message as a value, and seven kinds of nested value at depths up to 300.
- **Memory and time.** Failed content, unused notices and late answers of 1 MB each are freed. Time
  grew in step from 50,000 to 500,000 for wide flat content, a huge group behind a backlog, repeated
  giving up, refused fills and messages, and long names. A large broken message is refused quickly.
- 5,000 tasks that answer and flush one shared sender.

### For the owner to decide
Each of these was seen, and none breaks README.md or NOTES.md.

1. **An empty first child turns off a section's notice.** The page is a section around an ordered
   group of the holes "pinned" and "rows". Fill "pinned" with no trees, and the fallback gives way
   to a blank, as README.md warns. Then fail "rows" with an empty stand-in. The stream is complete
   with nothing there and no notice, so a failed list looks like an empty one. Should README.md warn
   of that too?
2. **A receiver keeps every fallback after it's replaced.** 200,000 rows whose fallbacks were 1 KB
   each took 371 MB, against 179 MB with fallbacks of one byte, though only one was shown at a time.
3. **The trees given to one call can be far less deep outside a native program.** In development
   builds, 500 levels worked in Wasm and 1,000 panicked, and in JavaScript 1,000 worked and 3,000
   panicked. README.md gives only the native figure of 50,000.
