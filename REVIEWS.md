# Reviews

## 2027-01-08, at deea1c2
One bug was found. It gives a wrong PASS, but needs an unusual file.

### Bug: ditto marks drop a carton if the row before it ends in a lone CR
    printf 'name,x,y,z,length,width,height,weight,limit,note\na,0,0,0,600,400,300,10,5,"\rb,0,0,300,600,400,300,50,5,"\n' |
      tmp/main --pallet 1200x800

That's a plan with mixed line endings, as when rows from an old Mac export are pasted under a header.

- **Right answer:** a refusal, with exit code 2. Rule 7 in NOTES.md says that a stray quote never drops
  a carton. The same plan is refused with LF or CR LF in place of the CR, and also with the CR and no
  ditto marks. Read in full, it fails, since `a` carries 50 kg and its limit is 5.
- **What it did:** printed `PASS: 1 carton` and `Total weight: 10 kg`, gave an order without `b`, and
  exited with 0.

### For the owner to decide
README.md or NOTES.md names each of these gaps, so they aren't counted as bugs. Each was tried with
`--pallet 1200x800`, and the rows are `name,x,y,z,length,width,height,weight,limit`.

1. **A contact 1 mm wide hides a pile from `--tipping`.** This passes with `Tipping: none`, although
   the report has `plank` carrying ~99.751 kg, all of it 200 mm or more past its post. With `heavy`
   400 wide, so that it misses `leg`, both `plank` and `post` tip. README.md recommends the option for
   real loads. Should a load that's left out of a pile at least get a warning?

       post,400,0,0,400,400,300,5,500
       plank,0,0,300,1200,400,50,2,500
       leg,0,400,0,200,400,350,5,500
       heavy,0,0,350,200,401,200,100,50

2. **Without `--tipping`, the printed order can topple.** examples/seesaw.csv passes with `drum` at
   step 3, which tips `plank`. The report doesn't say that tipping wasn't checked.
3. **A file that's cut short can pass.** If `weight` is the last column, a last row that's cut from
   `…,25` to `…,2` passes on a carton whose limit is 20. A missing final newline isn't remarked on.
4. **`--from-back` can wall a carton in, with no warning.** Here `wall`, which is 1.5 m tall, is step 3,
   and `top` goes directly behind it at step 6. Placing `wall` last would avoid that. This is the open
   question in NOTES.md.

       low,0,0,0,400,400,200,5,50
       base,400,0,0,400,400,250,5,50
       wall,400,400,0,400,400,1500,20,50
       leg,0,500,0,400,300,200,5,50
       beam,0,0,200,400,800,50,2,50
       top,200,0,250,600,400,100,5,50

5. **`--tipping` can fail a stack that has a safe order.** Loading stops after `a` and `d`, but nothing
   tips in the order of these rows.

       post,400,0,0,400,400,300,30,200
       plank,0,0,300,1200,400,50,2,200
       a,0,0,350,200,100,50,1,5
       c,1000,100,350,200,200,50,3.5,5
       b,0,100,350,200,200,50,3.5,5
       d,1000,0,350,200,100,50,1,5

6. **A real note can be refused as a hidden row,** such as a quoted cell with the two lines
   `Ship to: Acme, Unit 4, 12, High St, Leeds` and `Sizes: 6, 8, 10, 12, 14`.

### What else was tried
- 4,000 drawn stacks, each with and without `--tipping` and `--from-back`, against a new model in exact
  fractions that was written for this review. They had ties, centers on an edge, weightless and floating
  cartons, seesaws, shuffled rows and sizes near 1,000 km. Every word of each report, `--contacts`
  included, and every exit code matched.
- 25,000 plans with stray quotes and LF or CR LF endings. Each was refused or kept every carton.
- Odd text: a byte-order mark, CR endings, Latin-1, inch marks, names that look alike, signs, exponents,
  decimal commas, the largest weight, a second header, and an empty file.
- A link, a pipe and a folder as the file, a full or closed output, and the report piped back in.
- Ten stacks of 2,500 to about 10,000 cartons: irregular, leaning, crossed slats, one tower, and a
  seesaw with 5,812 waits. Each took under 3 seconds with `--from-back` and `--tipping`. With
  `--contacts`, two irregular ones took 17 and 19 seconds, where README.md gives 3. 40,000 irregular
  cartons took 16 seconds and 2.5 GB with `--from-back`. Several runs shared the machine.

## 2027-01-08, at 826d41f
A second review of the same code, in places that the first didn't look. It found two small bugs, and
neither gives a wrong verdict. The bug above, with a lone CR, is still there. The first item for the
owner matters more than either new bug.

### Bug: 10,000 crossed slats of unequal length take a minute and a half
    awk 'BEGIN { print "name,x,y,z,length,width,height,weight,limit"
      for (z = 0; z < 25; z++) for (i = 0; i < 400; i++) {
        w = 10 + i % 7; n = 6400 - (i % 20 ? (i * 37 + z * 11) % 1000 : 0)
        if (z % 2) printf "c%d-%d,0,%d,%d,%d,%d,20,1,9999\n", z, i, i * 16, z * 20, n, w
        else printf "c%d-%d,%d,0,%d,%d,%d,20,1,9999\n", z, i, i * 16, z * 20, w, n
      } }' | tmp/main --pallet 6400x6400 --from-back

- **Right answer:** a report in "a few seconds at most", which TICKET.md asks for 10,000 cartons in 25
  layers. With `n = 6400`, the same stack has more contacts and takes 4.5 seconds.
- **What it did:** a release build printed PASS after 90 seconds, or 86 without `--from-back`.

The shape is extreme, since each slat rests on hundreds. Slim cartons of about 600 by 24 mm, turned at
each layer, took 5 seconds for 10,000. `--contacts` is slow on more ordinary stacks: 10,000 cartons of
unequal size took 25 seconds at about 600 by 120 mm, and 40 at about 300 by 48, where README.md gives 3.

### Bug: `--help` exits with 101 if it can't write
    tmp/main --help > /dev/full

- **Right answer:** exit code 2, which README.md gives for a failure to write, and which a report gets.
- **What it did:** said that it couldn't write its standard output, and exited with 101.

### For the owner to decide
SPEC.md, README.md or NOTES.md allows each of these. They were tried with `--pallet 1200x800 --tipping`,
and the rows are as above.

1. **`--tipping` is blind to an interlocked stack,** which is a common way to build a pallet. If every
   carton rests on two others, each pile is one carton, and the option checks nothing more. So the first
   review's gap doesn't need a 1 mm contact. This passes with `Tipping: none`, although its 124 kg is
   centered at x 560 and its base ends at x 400. Only overhangs are listed. Make `c` and `d` one carton,
   and it tips. Eight interlocked layers that each step out by 100 mm passed too, with their center 50 mm
   past the pallet's edge. Should the whole stack's center at least be checked?

       a,0,0,0,400,400,300,10,200
       b,0,400,0,400,400,300,10,200
       left,0,0,300,250,800,100,1,200
       right,250,0,300,250,800,100,1,200
       c,200,0,400,540,400,100,1,200
       d,200,400,400,540,400,100,1,200
       heavy,540,0,500,200,800,200,100,0

2. **Sharing by area can pass a carton that would be crushed.** `heavy` weighs 100 kg and is directly
   over `eggs`, whose limit is 20. The stack passes, with `eggs` carrying ~14.572 kg. That's the spec's
   rule, but README.md warns only that balance ignores where a load sits.

       drum,0,0,0,600,400,300,20,200
       eggs,1100,0,0,100,400,300,2,20
       board,0,0,300,1200,400,20,2,200
       heavy,1100,0,320,100,400,200,100,0

3. **A carton that's almost wholly in the air can pass with no remark.** `top` weighs 40 kg, and rests on
   10 by 10 mm at each of two opposite corners. Every section says `none`, Overhangs included.

       a,0,0,0,210,110,300,5,100
       b,790,690,0,210,110,300,5,100
       top,200,100,300,600,600,300,40,0

4. **A plan that's read as having no cartons passes.** If its lines end in U+0085, as some mainframe
   exports do, and its last column is a note, the whole file is taken as the header. An overloaded plan
   then prints `PASS: 0 cartons`, and exits with 0.

### What else was tried
- 20,000 drawn plans with known answers, half on the release build. They had a byte-order mark before a
  quoted heading, mixed LF and CR LF, notes of several lines, quotes and commas in names, and numbers with
  signs, exponents and long runs of zeros. The 12,484 valid ones gave the right names, limits and total.
  The 7,516 with a bad number were each refused at the right line.
- About 30 command lines: repeated, misspelled and misplaced options, odd pallet sizes, two files, `--`,
  a file name that isn't UTF-8, closed input or output, and a full standard error.
- Names in Chinese, Hebrew and emoji. A name with a right-to-left mark is refused as having a control
  character, and `Maße` and `Masse` count as the same name.
- The largest weights and coordinates together with `--tipping`, and 9,025 cartons on a seesaw of 999
  boards, which took just over a second.
- The owner's 14 cases, on both builds. All matched.
