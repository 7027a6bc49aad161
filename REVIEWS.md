# Reviews

## 2027-01-09, of 7549a9f
**No bug found.**

### What was tried
Mostly from a separate program that imports the package. The README's first example, the demo and
the benchmark also do as it says.
- **Limits.** 4,000 more drawn trees against the model, with denser groups and a value at the top of
  every boundary, so that one that appears out of turn is seen. They mixed limits, failures, late
  answers and giving up.
- **Time.** Nine shapes over JSON at 50,000 and 500,000 holes, such as a backlog that grows while
  it's sent, ordered groups nested through fills, one very wide section, and a late answer for every
  hole. Also one message of 16,000 flat fill-ins. All grew in step with their size.
- **Depth.** 50,000 levels of each kind of tree, and of a fallback, a notice and a stand-in, in main,
  in a task and in a development build. A message a million levels deep, given to two receivers and
  then repeated. A forged fallback two million levels deep.
- **JSON.** Optionals, the largest integers, infinity, odd text, tuples, maps, raw JSON and values
  140 levels deep, in both forms and on each side of the switch. Messages that are cut short or
  have a missing or wrong field were refused.
- Values that can't be copied, and a limit that's negative or huge.

### For the owner to decide
Each of these was seen, and each fits README.md or NOTES.md, but could hurt a user. Rows here are
400 bytes each, the first is filled last, and every flush has a limit of 1.

1. **A limit does nothing for rows that haven't been sent as placeholders.** The page is a boundary
   with a spinner around an ordered group of 2,000 bare holes. All the rows come in one fill-in of
   834 KB, which is the ticket's own complaint. So they do without the boundary, and in the README's
   recipe for a list of unknown length, if "page 1" has 2,000 rows. With a boundary around each row,
   the first row comes in a message of 466 bytes. The ticket says that a fill-in is never split, but
   should README.md say how to build a page so that a limit helps?
2. **An all-together group goes over the limit by any amount.** A group of 2,000 rows comes as one
   message of 2,000 fill-ins and 887 KB. This is the open question in NOTES.md.
3. **The order of the fills can decide whether a client in another language can read a message.**
   Each level of a tree is three levels of JSON, and the flat form only starts past 100. A thread of
   45 replies that become due together nests 139 levels of JSON, and one of 100 nests 304. Some
   readers stop at 64, 100 or 128 by default, though none of those was run here. Stet's and Python's
   read these. Should the flat form start sooner?
4. **`flush(limit: n)` panics if n is `Int.max_value()`,** which is a common way to say "no limit".
   A limit can't be above 2^56. README.md named only a negative one.

Two more are as you've already ruled:
- **A late answer can keep a stream from ending.** The page is a section around a and b, and then a
  boundary around c. Fail a, fill b late with the hole x, and fill c with the hole x. That last fill
  is refused, and the receiver stays at "sorry (c)". Without the late fill, the stream completes
  once x is filled.
- **A receiver can call a mix of two senders' trees complete.** Two senders have the same page of
  two rows. Given messages 0 and 1 from the first and message 2 from the second, it shows a row from
  each, with no error.
