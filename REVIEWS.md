# Reviews

## 8 January 2027, at dffeeaa

I tried about 700 dates, ages, surnames and stones by hand, and 2,400 generated double dates with worn digits, line breaks and an age beside them. Suggest marks took each of those double dates whole, or left it flagged. In Chromium I tried correcting a marked stone, Undo, two tabs, full storage, searching, both exports with quotes and markup in the text, and a backup that was imported twice, cut short or out of date.

### Bugs, worst first

Each was seen on the page in Chromium, and the "also" cases through `stet eval` or on the page. A ⏎ is a line break. In 1 to 4, type the stone, press Suggest marks, and then Accept all. None of those gets a flag or a note in the CSV.

1. **A span of years is cut to its first year, and the rest becomes an age.**
   - Input: `Jan Kot ⏎ zm. 1939–45 r.`
   - Right: one flagged date, as `zm. 1939–45` and `zm. 1939–1945 r.` give. README.md says that a date is never cut down to a part that rules out a date that the whole phrase allows.
   - Seen: Died `1939` and Age `45 r.`. He died in 1939, and was born 2 Jan 1893 – 31 Dec 1895, though the stone has no age.
   - Also: `zm. 1914–18 roku` and `zm. 1911 lub 12 r.`.

2. **`niecały`, `dożył` or `ukończeniu` hides the lines after it, so the next person is lost and her clues go to someone else.**
   - Input: `Jan Kot ⏎ zm. 1912 ⏎ żył niecały rok ⏎ Anna Kot ⏎ zm. 1920 ⏎ żyła lat 70`
   - Right: two people, with Anna's death and age as hers. README.md says that a given name starts a person, and that `zm.` gives its kind to the next date.
   - Seen: nothing is suggested for `Anna Kot` or `zm. 1920`, and `żyła lat 70` goes to Jan. The infant was born 2 Jan 1841 – 31 Dec 1842, and Anna isn't in the index.
   - Also: `Jan Kot ⏎ dożył sędziwego wieku ⏎ Anna Kot ⏎ ur. 1850 ⏎ zm. 1920` has only Jan, who died in 1920. `zm. 1912 po ukończeniu studiów` loses the next person too. `Jan Kot ⏎ dożył sędziwego wieku ⏎ zm. 3 V 1912` gets no death.

3. **An age is cut down to its last amount when an earlier one has a word that the page doesn't know.**
   - Input: `Anna Kot ⏎ zm. 3 V 1912 ⏎ żyła 2 latka i 3 miesiące`
   - Right: the whole age, either flagged or giving a birth in 4 Jan – 3 Feb 1910. README.md says that an age is taken with all its numbers, and flagged if that's unreadable, as it is without the `i`.
   - Seen: Age `3 miesiące`, and a birth in 4 Jan – 3 Feb 1912.
   - Also: `żył 1 roczek i 3 miesiące`, `żyła lat ośmnaście i 3 miesiące`, `żył 6 niedziel i 3 dni` and `żył 3 mce i 5 dni`.

4. **"Having completed the 70th year" is cut down to "in the 70th year".**
   - Input: `Jan Kot ⏎ zm. 3 V 1912 ⏎ skończywszy 70 rok życia`
   - Right: a birth in 4 May 1841 – 3 May 1842, as `ukończywszy 70 rok życia` gives, or a flag. README.md says that an age is taken with the words that say how it's counted.
   - Seen: Age `70 rok życia`, and a birth in 4 May 1842 – 3 May 1843, which has none of the true days.
   - Also: `po ukończonym 70 roku życia`, `w ukończonym 70 roku życia` and `po skończeniu 70 roku życia`.

5. **A date that's carved as old style is read as Gregorian.**
   - Input: `3 maja 1890 st. st.`, with all of it marked as Died. `st. st.` is *starego stylu*.
   - Right: 15 May 1890, or a flag, as `3 V 1890 n. st.` and `3 maja starego stylu 1890` get. A range has to include the day that the clue allows, and README.md says that a word that isn't understood is flagged.
   - Seen: "3 May 1890." with no flag, which is 12 days early.
   - Also: `zm. 3 maja st. st. 1890 r.` is suggested whole and read the same way. From `zm. 3 maja 1890 r. starego stylu`, just `3 maja 1890` is suggested.

6. **Correcting a marked word and typing on puts the new words into its mark.**
   - Input: on `Jan Kowalsi`, mark the given name and the surname. Press Edit text, correct it to `Kowalski`, and add the line `lekarz` below.
   - Right: the surname is `Kowalski`, or else the mark is removed with a warning. README.md says that marks follow their words.
   - Seen: no warning. The surname is `Kowalski lekarz`, and the Index files him under a family "Lekarz" too.
   - Also: adding `zm. 1912 ⏎ Pokój jego duszy` makes the families Zm, Pokój, Jego and Duszy.

7. **Deleting one person's lines takes the given name from the next, if they share it.**
   - Input: mark both people on `Maria Nowak ⏎ zm. 1912 ⏎ Maria Kot ⏎ zm. 1950`. Press Edit text, and delete the first two lines.
   - Right: Maria Kot keeps her three marks, since her words weren't touched.
   - Seen: one person "Maria" with no surname or dates, and another "Kot" who died in 1950, and both are in the Index. The warning says that 3 marks were removed, just as it would if they were the right three.

8. **A dash that stands for a lost digit is passed over in a day or an age.**
   - Input: `Jan Kot ⏎ zm. 1— V 1912 ⏎ żył lat 7—`, with each dash inside its mark, as it's suggested.
   - Right: both are flagged, as `1_ V 1912`, `żył lat 7..` and `3 V 19—` are. README.md says that a date with a gap is flagged, and SPEC.md that a worn digit is never silently guessed.
   - Seen: "1 May 1912." and "Lived 7 full years.", with no flag.

### For the owner to decide

README.md names these limits, and each gave what it says. They could put a wrong entry in the index with no warning.

- `??/15 V 1890` is 15 May alone, though it may have been the night of 14/15. `1? 1912` is October to December, though it may have been `1V`.
- Suggest marks reads `kwatera 5 ⏎ 1901–1974` as a birth in May, and `JAN ⏎ LIS 1901–1974` as one in November, with no surname. It takes `ur. w Łodzi ⏎ poległ 3 V 1920` as a birth, `40 lat kapłaństwa` as an age, and `zm. przed wielką wojną 1914` as 1914. Helenka's dates go to the person before her.
- Born `II 1850`, with `żył 2 mies` and `żył 13 tyg`, can't all be true, but no contradiction is shown.
- Konieczna and *z Koniecznych* are two families until a Konieczny is marked, and a search for Konieczna misses the woman who was born one. Malina is filed under Mała, and a lone Dąbrowa under "Dąbr".
- An import skips another volunteer's "N.N." that has no place, and adds a second copy of a stone that has been corrected since the backup.
- An inscription that begins with `+` goes into the CSV as it is, where a spreadsheet may run it.

README.md doesn't name these.

- A double date that's carved on two lines with no slash, `zm. 25 V 1905 ⏎ 7 VI 1905`, is suggested as its old-style day, with no flag.
- Nikitin and Nikitina are two families, and so are Biały and Biali. *Z hr. Potockich* makes a family "Hr" as well.

## 8 January 2027, a second review, at 84ba5ff

The code is as it was for the review above, so its eight bugs are still open, and aren't repeated here. I tried about 700 more dates, ages, surnames and stones by hand, and 600 generated corrections to marked dates and ages. In Chromium I tried accepting, dismissing and giving suggestions out of order, shortcuts inside dialogs and menus, the letter buttons, the year filter, a phone's width, 99 people on a stone, 118 contradictions for one person, and 10,000 stones, whose Index took 4 seconds. I also imported 3,000 worn stones, each made from a known life and already marked. Every range in the CSV had its true day, and none showed a contradiction.

### Bugs, worst first

Each was seen on the page in Chromium, and so were the "also" cases. A ⏎ is a line break. To mark a stone, type it, press Suggest marks, and then Accept all.

1. **Correcting a marked age or date can push part of it out of its mark.**
   - Input: mark `Jan Kot ⏎ zm. 3 V 1912 ⏎ 3 lata 5 mies.`. Press Edit text, and change `3 lata 5` to `1 rok 3`.
   - Right: the age is `1 rok 3 mies.`, with a birth in 4 Jan – 3 Feb 1911, as it is when the age begins with `żył`. Or else the mark is removed with a warning. Only marked words were changed, one for one, and README.md says that marks follow their words.
   - Seen: no warning or flag. The age is `3 mies.`, and he was born in 4 Jan – 3 Mar 1912.
   - Also: changing `żył lat 3` to `żył 3 dni` leaves the age `żył 3`, so a baby of three days is exported as three years old. Changing `zm. 3.5.1944` to `zm. 11.3.1944` leaves `3.1944`, which is any day in March.

2. **The first of two birth years is dropped before a dash.**
   - Input: mark `Jan Kot ⏎ 1901 lub 1902 – 1942`.
   - Right: Born `1901 lub 1902`, flagged, as the death is in `1901 – 1942 lub 1943`. README.md says that alternatives are taken, and that a date is never cut down to a part that rules out a date that the whole phrase allows.
   - Seen: Born `1902`, with no flag or note, so 1901 is ruled out.
   - Also: `1901/1902 – 1942`. And `1901–02 – 1942` gives a birth in 1901 and a death in February 1942.

3. **A range of years becomes a birth and a death if a word stands between it and its sign.**
   - Input: mark `Jan Kot ⏎ urodził się w latach 1850–1855`.
   - Right: one flagged birth and no death, as `ur. w latach 1850–1855` gives. README.md names that range as one that outranks the rule for a dash.
   - Seen: he died in 1855, though the stone has no death. Only Born `w latach 1850` is flagged.
   - Also: `Jan Kot ⏎ ur. 1900 ⏎ zm. na Syberii w latach 1940–1942` gives a death in 1942 alone. `Jan Kot ⏎ zm. na Syberii w l. 1940–1942` gives a birth in 1940 too, with no flag at all.

4. **One of two alternatives is dropped if another word follows `lub`.**
   - Input: mark `Jan Kot ⏎ zm. 1942 lub na początku 1943`.
   - Right: one flagged date, as `zm. 1942 lub w 1943` gives, by the same rules as in 2.
   - Seen: Died `1942`, with no flag or note, so 1943 is ruled out.
   - Also: `zm. 3 lub też 4 V 1940` gives 4 May alone, and `zm. pod koniec kwietnia lub na początku maja 1940` gives May alone.

5. **Typing in a forgotten person takes the given name from the one below, if they share it.** This is bug 7 above the other way round, but it has no warning.
   - Input: mark `Maria Nowak ⏎ zm. 1920`, below `Jan Kot ⏎ zm. 1912`. Press Edit text, and type `Maria Kot ⏎ ur. 1850 ⏎` between them. Suggest marks again, and accept all.
   - Right: Maria Nowak keeps her three marks, since her words weren't touched, and Maria Kot is a new person who was born in 1850.
   - Seen: one "Maria Kot Nowak", who was born in 1850 and died in 1920, is filed under both families. Another "Maria" has no surname or dates. There's no flag or contradiction.

6. **A spelled-out age is cut to one of its words if the other has an old spelling.**
   - Input: mark `Jan Kot ⏎ zm. 3 V 1912 ⏎ w wieku lat dwudziestu dwuch`.
   - Right: 22 years, or a flag, as `w wieku dwudziestu dwuch lat` gets. README.md says that an age is taken with all its numbers.
   - Seen: Age `w wieku lat dwudziestu`, with no flag, and a birth in 4 May 1891 – 3 May 1892, which is two years late.
   - Also: `w roku życia trzydziestym trzeciem` gives the 30th year, and the misspelled `sześdziesiąt pięć lat` gives 5 years.

7. **An import adds a second copy of a stone whose marks were made in another order.**
   - Input: type `Jan Kot ⏎ zm. 1912` with the place `A 1`, and mark `Jan`, `Kot` and `1912` by hand. Export a backup. Unmark `Jan`, mark it again just as it was, and import the backup.
   - Right: it's skipped. README.md says that stones with the same words, marks and place are one grave.
   - Seen: "Added 1 stone, and skipped 0 already here." The CSV has the same row twice.
   - Also: two volunteers who mark that stone alike, one starting with `Jan` and the other with `Kot`.

### For the owner to decide

These follow README.md's rules or limits, but could put a wrong entry in the index with no warning.

- A father's name often looks like a woman's. `Jan Kot ⏎ syn Józefa ⏎ ur. 1850 ⏎ zm. 1912` makes a person "Józefa", who gets both of Jan's dates. So do `syn Stanisława`, `córka Władysława` and `żona Bronisława`, and this wording is common.
- On `Jan Kot ⏎ Anna Lis ⏎ Piotr Wilk ⏎ zm. 1903`, accept just Piotr's death, close the list, suggest again and accept all. The death is now Anna's, since its person had no given name yet. README.md says without exception that a person's other suggestions stay with them, but that holds only while the list is open.
- `Jan Kot ⏎ † 1939–1945` is suggested as a child who was born in 1939. `zm. do 1945` is suggested as 1945, and `nie doczekawszy 18 lat` as "lived 18 years".

README.md doesn't name these.

- `Kowalsk?` is a family of its own, and a search for Kowalski or Kowalska misses it. `Kowal[ski]` is filed under Kowal and Ski, and `II-go voto` makes a family "Go".
- A search for Kowalskich or Kowalskiej finds no Kowalski, though both forms are filed with him.
- Suggest marks takes the surnames Półtorak, Piec and Żyła into an age on the next line, as in `Jan Półtorak ⏎ lat 70`, so the person has no surname.
