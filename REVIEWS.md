# Reviews

## 2027-01-08, at deea1c2
One bug was found. It gives a wrong PASS, but needs an unusual file.

### Bug: ditto marks drop a carton if the row before it ends in a lone CR
    printf 'name,x,y,z,length,width,height,weight,limit,note\na,0,0,0,600,400,300,10,5,"\rb,0,0,300,600,400,300,50,5,"\n' |
      tmp/main --pallet 1200x800

That's a plan with mixed line endings, as when rows from an old Mac export are pasted under a header.

- **Right answer:** a refusal, with exit code 2. Rule 7 in NOTES.md says that a stray quote never drops
  a carton. The same plan is refused with LF or CR LF in place of the CR, and also with the CR and no
  ditto marks. Read in full, it fails, since `a` carries 50 kg and its limit is 5.
- **What it did:** printed `PASS: 1 carton` and `Total weight: 10 kg`, gave an order without `b`, and
  exited with 0.

### For the owner to decide
README.md or NOTES.md names each of these gaps, so they aren't counted as bugs. Each was tried with
`--pallet 1200x800`, and the rows are `name,x,y,z,length,width,height,weight,limit`.

1. **A contact 1 mm wide hides a pile from `--tipping`.** This passes with `Tipping: none`, although
   the report has `plank` carrying ~99.751 kg, all of it 200 mm or more past its post. With `heavy`
   400 wide, so that it misses `leg`, both `plank` and `post` tip. README.md recommends the option for
   real loads. Should a load that's left out of a pile at least get a warning?

       post,400,0,0,400,400,300,5,500
       plank,0,0,300,1200,400,50,2,500
       leg,0,400,0,200,400,350,5,500
       heavy,0,0,350,200,401,200,100,50

2. **Without `--tipping`, the printed order can topple.** examples/seesaw.csv passes with `drum` at
   step 3, which tips `plank`. The report doesn't say that tipping wasn't checked.
3. **A file that's cut short can pass.** If `weight` is the last column, a last row that's cut from
   `…,25` to `…,2` passes on a carton whose limit is 20. A missing final newline isn't remarked on.
4. **`--from-back` can wall a carton in, with no warning.** Here `wall`, which is 1.5 m tall, is step 3,
   and `top` goes directly behind it at step 6. Placing `wall` last would avoid that. This is the open
   question in NOTES.md.

       low,0,0,0,400,400,200,5,50
       base,400,0,0,400,400,250,5,50
       wall,400,400,0,400,400,1500,20,50
       leg,0,500,0,400,300,200,5,50
       beam,0,0,200,400,800,50,2,50
       top,200,0,250,600,400,100,5,50

5. **`--tipping` can fail a stack that has a safe order.** Loading stops after `a` and `d`, but nothing
   tips in the order of these rows.

       post,400,0,0,400,400,300,30,200
       plank,0,0,300,1200,400,50,2,200
       a,0,0,350,200,100,50,1,5
       c,1000,100,350,200,200,50,3.5,5
       b,0,100,350,200,200,50,3.5,5
       d,1000,0,350,200,100,50,1,5

6. **A real note can be refused as a hidden row,** such as a quoted cell with the two lines
   `Ship to: Acme, Unit 4, 12, High St, Leeds` and `Sizes: 6, 8, 10, 12, 14`.

### What else was tried
- 4,000 drawn stacks, each with and without `--tipping` and `--from-back`, against a new model in exact
  fractions that was written for this review. They had ties, centers on an edge, weightless and floating
  cartons, seesaws, shuffled rows and sizes near 1,000 km. Every word of each report, `--contacts`
  included, and every exit code matched.
- 25,000 plans with stray quotes and LF or CR LF endings. Each was refused or kept every carton.
- Odd text: a byte-order mark, CR endings, Latin-1, inch marks, names that look alike, signs, exponents,
  decimal commas, the largest weight, a second header, and an empty file.
- A link, a pipe and a folder as the file, a full or closed output, and the report piped back in.
- Ten stacks of 2,500 to about 10,000 cartons: irregular, leaning, crossed slats, one tower, and a
  seesaw with 5,812 waits. Each took under 3 seconds with `--from-back` and `--tipping`. With
  `--contacts`, two irregular ones took 17 and 19 seconds, where README.md gives 3. 40,000 irregular
  cartons took 16 seconds and 2.5 GB with `--from-back`. Several runs shared the machine.
