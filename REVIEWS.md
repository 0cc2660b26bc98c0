# Reviews

## 2027-01-08, at f7ce919

Five bugs, all to do with descriptions. The first four let a false promise into the listing. I found none in the arrangements, the listing's own figures or the saved form.

**What I tried**
- About 150 descriptions by hand. 15,000 generated names and descriptions caused no panic, and every fix that they were offered changed the form.
- 1,099 listed inns with a pair, odd age bands, cribs and rollaways, and 131,880 parties in them. No party beat a figure in the listing, and every drawn party could book with the rollaways shown. Parties of up to five got the same answer as trying every place for every guest.
- On the page: bad numbers in a stepper, two tabs, replacing the form and undoing that, full storage, a saved form cut short and 400 random steps. I looked at the example's listing, but didn't print it.
- In the released page, a keystroke takes about 0.1 s with 20 room types and 10 doors. Eight rooms at the largest size, with a party of 20, got their answers in a test build, slowly. I didn't time those in the release.

Each case below has the usual bands, one crib owned, on request, and two rollaways owned, for anyone. "Passes" means that nothing is challenged or questioned, so the description is listed.

### Bugs, worst first

**1. After "accommodate", a number of cribs or beds isn't checked.**
- Input: a queen and a crib, limit 3, advertised for 2, with "The room can accommodate two cribs."
- Right answer: a challenge, as "Two cribs." gets. The room has one and the house owns one, and SPEC.md says that the form catches "more cribs promised than the house owns".
- What happened: "It all adds up", and the sentence is in the copied listing.
- These pass too:
  - "Can accommodate up to 2 cots." in the same room.
  - "Can accommodate four cribs." with two queens and a crib, limit 5, advertised for 4.
  - "The room can accommodate two extra beds." with a queen and space for 1 rollaway, limit 3, advertised for 2. "Has room for two extra beds." is challenged there.
  - "Sleeping: 3 queen beds." with two queens, limit 4, advertised for 4. "3 queen beds." is challenged there.

**2. "Sleeps 4" can still count on two rollaways where its sentence promises one.**
- Input: a queen and space for 2 rollaways, limit 4, advertised for 2, with any of these:
  - "Sleeps 4 with a rollaway ($20 for extra beds)."
  - "Sleeps 4 with an adult-size rollaway."
  - "Sleeps 4 with a one-person rollaway."
  - "It can accommodate one extra bed, and then sleeps 4."
- Right answer: "It takes 2 rollaways, but the sentence promises only 1.", as "Sleeps 4 with a rollaway." gets. The ticket says that no description passes by counting on more than its sentence promises, and README.md says that other words may follow the number.
- What happened: each passes. A family of four who ask for the one bed have beds for three.

**3. "Sleeps 3 plus an extra bed" passes with beds for only three, counting the extra one.**
- Input: a queen and space for 1 rollaway, limit 3, advertised for 2, with "Sleeps 3 plus an extra bed.", "Sleeps 3 plus a rollaway.", "Sleeps 3 adults + 1 extra bed." or "Sleeps 3 guests plus one extra bed."
- Right answer: a challenge. Each promises three and then one more, like "Sleeps 3 + 1 extra bed." and "Sleeps 3 plus one rollaway.", which get "Beds for only 3, counting rollaways."
- What happened: each passes, under "Double: sleeps 2".

**4. "Sleeps 2 + 2 cribs" is judged wrongly both ways.**
- Input: that sentence, with two queens and one crib, limit 5, advertised for 4.
- Right answer: a challenge, since it promises two cribs and the house owns one.
- What happened: it passes, and so does "Sleeps 2 plus two cots."
- The other way: with a queen and two cribs, two owned, limit 4, advertised for 2, the sentence is true and should pass, as "Sleeps 2 + 1 crib." does. It's challenged with "The room sleeps 2.", and so is "Sleeps 2 + 1 travel cot."

**5. A "needs two rooms" line can quote the wrong words.**
- Input: Attic has joinable twins and Harbor a king. Each has a limit of 2 and is advertised for 2, and their pair for 4. Attic says "You may see a kingfisher. Quiet at night. With the connecting room, it has a king and two singles."
- Right answer: “a king and two singles” needs two rooms: Attic + Harbor. README.md says that it quotes from the first of those beds to the last.
- What happened: the listing says “a kingfisher. Quiet at night. With the connecting room, it has a king and two singles” needs two rooms: Attic + Harbor.

### For the owner to decide

These follow from limits that README.md gives, so I don't count them as bugs. But each passes, and could leave a guest without a bed. Should any be challenged or questioned?

| The room | What passes |
|-|-|
| A queen and a crib, limit 2 | "Sleeps 2 + 1 crib.", above "One baby fits with up to 1 other guest." A couple with a baby is over the limit. |
| A queen and a single, for 3 | "Sleeps two adults and two school-age children." and "Sleeps 2 adults with room for 2 children." The children are missed, and 2 is too small to be questioned. |
| A queen, for 2 | "Why not bring a family of six?" and "Don't hesitate to bring six guests." They're taken for refusals. |
| A queen, for 2 | "Two queens with crisp linen.", "Two full beds." and "Fifteen can sleep here." |
| One pair of joinable twins | "A king bed and two single beds that can be joined." It counts the twins both ways. |
| One crib | "Two wooden cribs." and "Cribs: 2." |
| Ten rooms, and one crib on request | "Every room has a crib." and "A crib is always provided." |
| A queen, and space for 1 rollaway | "Two optional extra beds." and "Sleeps 3, and you'll never need a rollaway." |
| A queen, and space for 2 | "Sleeps 4 with the rollaway." and "Sleeps 4 with extra bed (1)." It takes two. |
| A queen, a crib and space for 1, marked "not both" | "A rollaway and a free crib." and "Sleeps 3 with a rollaway, plus a baby." |

## 2027-01-08, a second review, at d9afded

Five more bugs. Four let a false promise into the listing, and one spoils the printed listing. The code hasn't changed since the review above, so its five are still open.

**What I tried,** all in the released page, in Chromium
- About 110 descriptions and names, mostly with refusals, dashes, joined groups and doors.
- Printing to PDF on A4 and Letter, in light and dark mode, and copying and downloading. Names with accents, Japanese, emoji or markup came through in the text.
- With mouse and keyboard: dragging rooms and age bands, and undoing that. Double clicks on Remove and on a fix, which act once. Ctrl+Z in and out of a field, a typed number followed by a click, and removing a room that has a door.
- The times that the last review left. With three pairs of 8-bed rooms, a keystroke takes under 0.2 s, an answer for up to 20 guests under 0.3 s, and the listing 1.5 s. With 30 room types, 29 doors and long descriptions, a keystroke takes 0.25 s and the listing 8 s.

I didn't repeat the last review's trials of the search and the listing's figures.

The cases have the same bands and stock as above, and "passes" means the same. The room has a queen, a limit of 2 and is advertised for 2, unless another is given.

### Bugs, worst first

**1. A "not" about something else, across a dash or a colon, cancels a promise.**
- Input: "Can sleep six – not suitable for wheelchairs."
- Right answer: "The room sleeps 2.", which it gets with a comma or a full stop for the dash. README.md says that a refusal stops at a dash or a colon, and nothing here refuses six guests.
- What happened: it passes, with no question about the six, under "Sleeps 2".
- These pass too:
  - "Max 4 adults - not suitable for children.", "Ideal for a family of four - not wheelchair accessible." and "Two queen beds: not suitable for pets."
  - With the "not" first: "Breakfast not included – room for six.", "Parking not available - two queen beds." and "No pets -- can sleep six."
  - With a queen and a crib, limit 3: "Two cribs – not suitable for toddlers."
- The other way: with space for 1 rollaway and a limit of 3, "Sleeps 3 with a rollaway – not suitable for toddlers." is true. It's challenged with "Rollaways count only if the same sentence promises one."
- The tests want real refusals to cross these marks, as "Not available: …" and "… - not provided" do. README.md doesn't mention those.

**2. "Sleeps 2 guests and 2 children" loses its children if a word such as "max" follows.**
- Input: "Sleeps 2 guests and 2 children max."
- Right answer: "The room sleeps 2.", which it gets without "max", or with "plus" for "and". README.md says that "and" adds a group unless it begins a clause, and none begins here.
- What happened: it passes, so four are promised one queen bed.
- These pass too: "Sleeps 2 and 2 children under 12 years.", "Sleeps 2 people and 2 children only." and "Sleeps two and a baby too."

**3. "An extra crib" isn't added to the crib before it, and likewise for beds.**
- Input: a queen and a crib, limit 3, advertised for 2, with "A crib and an extra crib." or "A crib, plus an extra cot on request."
- Right answer: a challenge, as "A crib and one extra crib." gets. The house owns one, and README.md says that beds joined by "and" have to be there all at once.
- What happened: each passes.
- These pass too: "A queen bed and an extra queen bed." with one queen, and "Two single beds and an extra single bed." with two singles. So does "An extra-large king." with no king, though "One extra-large king." is challenged.

**4. A party isn't checked if it comes soon after "breakfast" or "hot tub".**
- Input: "Bed and breakfast for two adults and two children."
- Right answer: "The room sleeps 2.", as "A weekend for two adults and two children." gets. It offers four people a bed, and README.md gives no such exception to reading a party.
- What happened: it passes. So do "Breakfast included: 2 adults and 2 children." and "Hot tub - 2 adults and 2 children."

**5. In print, "Who fits where" breaks the parties' names in the middle of words.**
- Input: the example inn, with the first fix taken for each challenge, and with doors added from The Hayloft to each other room. Print its listing on A4.
- Right answer: whole words, as on the screen at widths from 390 to 1,400 px. This is the sheet that a guest reads.
- What happened: the names are squeezed to about five letters a line, as in "Paren / t and / toddle / r", "Famil / y of / three" and "Two / coupl / es". Without the added doors, the example prints "Three / generati / ons". The rooms in each row are right.

### For the owner to decide

README.md allows for these, or doesn't settle them. But each passes, and could mislead a guest. Should any be challenged or questioned?

| The room | What passes |
|-|-|
| Two queens, for 4 | "Sleeps 2+2+2.", though "Sleeps 2+4." is challenged. Also "Ideal for two families of four." and "Sleeps 4 in separate beds." |
| A queen, for 2 | "Sleeps 2 adults + 2.", "Sleeps 2 (+2)." and "Adults: 2, children: 2." Also "Sleeps 2 adults" with "+ 2 children" on the next line. |
| A queen, for 2 | "A queen bed and two children's beds." and "Joinable twins." Those are the form's own names for beds. |
| No crib, and no space for a rollaway | "Two cribs are not a problem.", "Cribs are not guaranteed." and "Extra beds are not included in the price." |
| No door | "Connects to the room next door." and "A door connects it to the next room.", though "A connecting door." is challenged. |
| A door to Harbor only | "A connecting door leads to the Loft." |
| A king and a bunk, for 4 | "Sleeps four grown-ups." and "Sleeps 2 adults and 2 children under 4." The top bunk is for ages 6–12. |
| A queen and space for 1, with rollaways for children up to 8 | "An extra bed for a third adult." and "A rollaway for a teenager." |

Two more, which aren't about descriptions:
- **Should a room's advertised size hold inside a pair?** Garden has two queens and a limit of 4, but is advertised for 2. Its pair with a room for 2 can be advertised for 6, and is then drawn with four in Garden. README.md says both that pairs keep their rooms' limits, and that a room's beds are offered to no more than are advertised.
- **Should a number be saved as it's typed?** Type 8 in "Room limit" and reload without leaving the field, and the old limit is back. Text is saved at each key.
