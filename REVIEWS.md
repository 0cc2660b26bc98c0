# Reviews

## 2027-01-08, at f7ce919

Five bugs, all to do with descriptions. The first four let a false promise into the listing. I found none in the arrangements, the listing's own figures or the saved form.

**What I tried**
- About 150 descriptions by hand. 15,000 generated names and descriptions caused no panic, and every fix that they were offered changed the form.
- 1,099 listed inns with a pair, odd age bands, cribs and rollaways, and 131,880 parties in them. No party beat a figure in the listing, and every drawn party could book with the rollaways shown. Parties of up to five got the same answer as trying every place for every guest.
- On the page: bad numbers in a stepper, two tabs, replacing the form and undoing that, full storage, a saved form cut short and 400 random steps. I looked at the example's listing, but didn't print it.
- In the released page, a keystroke takes about 0.1 s with 20 room types and 10 doors. Eight rooms at the largest size, with a party of 20, got their answers in a test build, slowly. I didn't time those in the release.

Each case below has the usual bands, one crib owned, on request, and two rollaways owned, for anyone. "Passes" means that nothing is challenged or questioned, so the description is listed.

### Bugs, worst first

**1. After "accommodate", a number of cribs or beds isn't checked.**
- Input: a queen and a crib, limit 3, advertised for 2, with "The room can accommodate two cribs."
- Right answer: a challenge, as "Two cribs." gets. The room has one and the house owns one, and SPEC.md says that the form catches "more cribs promised than the house owns".
- What happened: "It all adds up", and the sentence is in the copied listing.
- These pass too:
  - "Can accommodate up to 2 cots." in the same room.
  - "Can accommodate four cribs." with two queens and a crib, limit 5, advertised for 4.
  - "The room can accommodate two extra beds." with a queen and space for 1 rollaway, limit 3, advertised for 2. "Has room for two extra beds." is challenged there.
  - "Sleeping: 3 queen beds." with two queens, limit 4, advertised for 4. "3 queen beds." is challenged there.

**2. "Sleeps 4" can still count on two rollaways where its sentence promises one.**
- Input: a queen and space for 2 rollaways, limit 4, advertised for 2, with any of these:
  - "Sleeps 4 with a rollaway ($20 for extra beds)."
  - "Sleeps 4 with an adult-size rollaway."
  - "Sleeps 4 with a one-person rollaway."
  - "It can accommodate one extra bed, and then sleeps 4."
- Right answer: "It takes 2 rollaways, but the sentence promises only 1.", as "Sleeps 4 with a rollaway." gets. The ticket says that no description passes by counting on more than its sentence promises, and README.md says that other words may follow the number.
- What happened: each passes. A family of four who ask for the one bed have beds for three.

**3. "Sleeps 3 plus an extra bed" passes with beds for only three, counting the extra one.**
- Input: a queen and space for 1 rollaway, limit 3, advertised for 2, with "Sleeps 3 plus an extra bed.", "Sleeps 3 plus a rollaway.", "Sleeps 3 adults + 1 extra bed." or "Sleeps 3 guests plus one extra bed."
- Right answer: a challenge. Each promises three and then one more, like "Sleeps 3 + 1 extra bed." and "Sleeps 3 plus one rollaway.", which get "Beds for only 3, counting rollaways."
- What happened: each passes, under "Double: sleeps 2".

**4. "Sleeps 2 + 2 cribs" is judged wrongly both ways.**
- Input: that sentence, with two queens and one crib, limit 5, advertised for 4.
- Right answer: a challenge, since it promises two cribs and the house owns one.
- What happened: it passes, and so does "Sleeps 2 plus two cots."
- The other way: with a queen and two cribs, two owned, limit 4, advertised for 2, the sentence is true and should pass, as "Sleeps 2 + 1 crib." does. It's challenged with "The room sleeps 2.", and so is "Sleeps 2 + 1 travel cot."

**5. A "needs two rooms" line can quote the wrong words.**
- Input: Attic has joinable twins and Harbor a king. Each has a limit of 2 and is advertised for 2, and their pair for 4. Attic says "You may see a kingfisher. Quiet at night. With the connecting room, it has a king and two singles."
- Right answer: “a king and two singles” needs two rooms: Attic + Harbor. README.md says that it quotes from the first of those beds to the last.
- What happened: the listing says “a kingfisher. Quiet at night. With the connecting room, it has a king and two singles” needs two rooms: Attic + Harbor.

### For the owner to decide

These follow from limits that README.md gives, so I don't count them as bugs. But each passes, and could leave a guest without a bed. Should any be challenged or questioned?

| The room | What passes |
|-|-|
| A queen and a crib, limit 2 | "Sleeps 2 + 1 crib.", above "One baby fits with up to 1 other guest." A couple with a baby is over the limit. |
| A queen and a single, for 3 | "Sleeps two adults and two school-age children." and "Sleeps 2 adults with room for 2 children." The children are missed, and 2 is too small to be questioned. |
| A queen, for 2 | "Why not bring a family of six?" and "Don't hesitate to bring six guests." They're taken for refusals. |
| A queen, for 2 | "Two queens with crisp linen.", "Two full beds." and "Fifteen can sleep here." |
| One pair of joinable twins | "A king bed and two single beds that can be joined." It counts the twins both ways. |
| One crib | "Two wooden cribs." and "Cribs: 2." |
| Ten rooms, and one crib on request | "Every room has a crib." and "A crib is always provided." |
| A queen, and space for 1 rollaway | "Two optional extra beds." and "Sleeps 3, and you'll never need a rollaway." |
| A queen, and space for 2 | "Sleeps 4 with the rollaway." and "Sleeps 4 with extra bed (1)." It takes two. |
| A queen, a crib and space for 1, marked "not both" | "A rollaway and a free crib." and "Sleeps 3 with a rollaway, plus a baby." |
