# Reviews

## 8 January 2027, at dffeeaa

I tried about 700 dates, ages, surnames and stones by hand, and 2,400 generated double dates with worn digits, line breaks and an age beside them. Suggest marks took each of those double dates whole, or left it flagged. In Chromium I tried correcting a marked stone, Undo, two tabs, full storage, searching, both exports with quotes and markup in the text, and a backup that was imported twice, cut short or out of date.

### Bugs, worst first

Each was seen on the page in Chromium, and the "also" cases through `stet eval` or on the page. A ⏎ is a line break. In 1 to 4, type the stone, press Suggest marks, and then Accept all. None of those gets a flag or a note in the CSV.

1. **A span of years is cut to its first year, and the rest becomes an age.**
   - Input: `Jan Kot ⏎ zm. 1939–45 r.`
   - Right: one flagged date, as `zm. 1939–45` and `zm. 1939–1945 r.` give. README.md says that a date is never cut down to a part that rules out a date that the whole phrase allows.
   - Seen: Died `1939` and Age `45 r.`. He died in 1939, and was born 2 Jan 1893 – 31 Dec 1895, though the stone has no age.
   - Also: `zm. 1914–18 roku` and `zm. 1911 lub 12 r.`.

2. **`niecały`, `dożył` or `ukończeniu` hides the lines after it, so the next person is lost and her clues go to someone else.**
   - Input: `Jan Kot ⏎ zm. 1912 ⏎ żył niecały rok ⏎ Anna Kot ⏎ zm. 1920 ⏎ żyła lat 70`
   - Right: two people, with Anna's death and age as hers. README.md says that a given name starts a person, and that `zm.` gives its kind to the next date.
   - Seen: nothing is suggested for `Anna Kot` or `zm. 1920`, and `żyła lat 70` goes to Jan. The infant was born 2 Jan 1841 – 31 Dec 1842, and Anna isn't in the index.
   - Also: `Jan Kot ⏎ dożył sędziwego wieku ⏎ Anna Kot ⏎ ur. 1850 ⏎ zm. 1920` has only Jan, who died in 1920. `zm. 1912 po ukończeniu studiów` loses the next person too. `Jan Kot ⏎ dożył sędziwego wieku ⏎ zm. 3 V 1912` gets no death.

3. **An age is cut down to its last amount when an earlier one has a word that the page doesn't know.**
   - Input: `Anna Kot ⏎ zm. 3 V 1912 ⏎ żyła 2 latka i 3 miesiące`
   - Right: the whole age, either flagged or giving a birth in 4 Jan – 3 Feb 1910. README.md says that an age is taken with all its numbers, and flagged if that's unreadable, as it is without the `i`.
   - Seen: Age `3 miesiące`, and a birth in 4 Jan – 3 Feb 1912.
   - Also: `żył 1 roczek i 3 miesiące`, `żyła lat ośmnaście i 3 miesiące`, `żył 6 niedziel i 3 dni` and `żył 3 mce i 5 dni`.

4. **"Having completed the 70th year" is cut down to "in the 70th year".**
   - Input: `Jan Kot ⏎ zm. 3 V 1912 ⏎ skończywszy 70 rok życia`
   - Right: a birth in 4 May 1841 – 3 May 1842, as `ukończywszy 70 rok życia` gives, or a flag. README.md says that an age is taken with the words that say how it's counted.
   - Seen: Age `70 rok życia`, and a birth in 4 May 1842 – 3 May 1843, which has none of the true days.
   - Also: `po ukończonym 70 roku życia`, `w ukończonym 70 roku życia` and `po skończeniu 70 roku życia`.

5. **A date that's carved as old style is read as Gregorian.**
   - Input: `3 maja 1890 st. st.`, with all of it marked as Died. `st. st.` is *starego stylu*.
   - Right: 15 May 1890, or a flag, as `3 V 1890 n. st.` and `3 maja starego stylu 1890` get. A range has to include the day that the clue allows, and README.md says that a word that isn't understood is flagged.
   - Seen: "3 May 1890." with no flag, which is 12 days early.
   - Also: `zm. 3 maja st. st. 1890 r.` is suggested whole and read the same way. From `zm. 3 maja 1890 r. starego stylu`, just `3 maja 1890` is suggested.

6. **Correcting a marked word and typing on puts the new words into its mark.**
   - Input: on `Jan Kowalsi`, mark the given name and the surname. Press Edit text, correct it to `Kowalski`, and add the line `lekarz` below.
   - Right: the surname is `Kowalski`, or else the mark is removed with a warning. README.md says that marks follow their words.
   - Seen: no warning. The surname is `Kowalski lekarz`, and the Index files him under a family "Lekarz" too.
   - Also: adding `zm. 1912 ⏎ Pokój jego duszy` makes the families Zm, Pokój, Jego and Duszy.

7. **Deleting one person's lines takes the given name from the next, if they share it.**
   - Input: mark both people on `Maria Nowak ⏎ zm. 1912 ⏎ Maria Kot ⏎ zm. 1950`. Press Edit text, and delete the first two lines.
   - Right: Maria Kot keeps her three marks, since her words weren't touched.
   - Seen: one person "Maria" with no surname or dates, and another "Kot" who died in 1950, and both are in the Index. The warning says that 3 marks were removed, just as it would if they were the right three.

8. **A dash that stands for a lost digit is passed over in a day or an age.**
   - Input: `Jan Kot ⏎ zm. 1— V 1912 ⏎ żył lat 7—`, with each dash inside its mark, as it's suggested.
   - Right: both are flagged, as `1_ V 1912`, `żył lat 7..` and `3 V 19—` are. README.md says that a date with a gap is flagged, and SPEC.md that a worn digit is never silently guessed.
   - Seen: "1 May 1912." and "Lived 7 full years.", with no flag.

### For the owner to decide

README.md names these limits, and each gave what it says. They could put a wrong entry in the index with no warning.

- `??/15 V 1890` is 15 May alone, though it may have been the night of 14/15. `1? 1912` is October to December, though it may have been `1V`.
- Suggest marks reads `kwatera 5 ⏎ 1901–1974` as a birth in May, and `JAN ⏎ LIS 1901–1974` as one in November, with no surname. It takes `ur. w Łodzi ⏎ poległ 3 V 1920` as a birth, `40 lat kapłaństwa` as an age, and `zm. przed wielką wojną 1914` as 1914. Helenka's dates go to the person before her.
- Born `II 1850`, with `żył 2 mies` and `żył 13 tyg`, can't all be true, but no contradiction is shown.
- Konieczna and *z Koniecznych* are two families until a Konieczny is marked, and a search for Konieczna misses the woman who was born one. Malina is filed under Mała, and a lone Dąbrowa under "Dąbr".
- An import skips another volunteer's "N.N." that has no place, and adds a second copy of a stone that has been corrected since the backup.
- An inscription that begins with `+` goes into the CSV as it is, where a spreadsheet may run it.

README.md doesn't name these.

- A double date that's carved on two lines with no slash, `zm. 25 V 1905 ⏎ 7 VI 1905`, is suggested as its old-style day, with no flag.
- Nikitin and Nikitina are two families, and so are Biały and Biali. *Z hr. Potockich* makes a family "Hr" as well.
