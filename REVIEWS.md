# Reviews

## 2027-01-08, at bfc03f4
Tried on the built broker:
- Four publishers making 9,094 rulings and withdrawals, while 550 connections caught up, revised their filters and asked for `current`. Every M had all that it was owed before it, once, and the sheet was the same after a kill.
- The edges of each command, odd spellings, a line cut off by a close, half-closes, a shutdown in a catch-up and a write that fails.
- 9,999 editors with the longest ruling (0.5 s), a sheet of a million entries in 32 MB, a 21 MB chapter, and crowds at a full broker.
- sheet.log damaged, cut short, removed, replaced and linked, a second broker, and kills during the copy at startup.

No bug was found in routing, catching up or `current`.

### Bugs
Below, "the three entries" are `rule pear: Lower case.`, `rule email: One word.` and `withdraw 1`, made in an empty folder.

**1. Damage to several lines at the sheet's end erases them all, and that can be the whole sheet.**
- Input: make the three entries, and stop the broker. Change sheet.log's line ends to CR LF, as a text-mode copy or a git checkout may, and start it.
- Right: it doesn't start, and leaves the file alone. README.md says that it drops a damaged last line, and "won't start on other damage". No crash spoils three lines.
- Seen: it logs "dropping an unfinished entry from the sheet, after entry 0", cuts the file to 0 bytes and starts. `sheet` gets `sheet 0`, and the next ruling is number 1 again. After three new rulings, an editor who returns with `since 3` gets `current 3` and none of them, though all concern their chapter.
- The same happened to a sheet of 50 short rulings, though one of 60 was refused. With the last 512 bytes of 100 rulings zeroed, 14 were erased. With just the line end after entry 2 of the three changed to a space, entries 2 and 3 were erased, and the withdrawn ruling stood again. Each time the log spoke of one entry.

**2. If sheet.log is replaced by a longer one while the broker runs, the broker cuts it, and may give receipts for rulings that it then loses.**
- Input: start a broker on an empty folder. Restore a backup of the three entries, by copying it over sheet.log. Send `rule website: Closed up.`
- Right: `error not_saved`, with the file left alone, which is what a shorter file gets.
- Seen: `ruled 1 0`, and nothing in the log. The restored entries are gone, and the file has only the new ruling.
- If `rule a: b` was made before the copy, the first try gets `error not_saved` and the second `ruled 2 0`. The file is then `818fc21e ruling 1 pear:71071253 ruling 2 website: Closed up.`, on one line. A restart drops that, so ruling 2 is lost after its receipt, against rule 10.

**3. With few files allowed, editors who are turned away make a ruling fail.** This is minor, and passes within a second.
- Input: start a broker on an existing sheet, with `ulimit -n 128`. Log in, and fill the 72 places. Have 300 more editors subscribe at once, and stay connected for 3 s. Meanwhile send `withdraw 1` and `rule pear: x`, and have a subscribed editor catch up.
- Right: all three work, by rule 7. README.md says that the broker allows fewer connections if it's short of files.
- Seen: both commands got `error not_saved`, and the editor was reset. The log says "too many files are open". With 256 files and 300 silent newcomers a catch-up was reset. With 400, 512, 1,024 and 4,096 nothing failed.

### For the owner to decide
- **A damaged last line is dropped even if people were told of it,** as README.md says. With one letter of the third entry changed, or just its line end gone, the withdrawn ruling stood again and number 3 went to a new ruling. An editor with `since 3` never got that one. A file that's cut at a line's end does the same, with nothing in the log. Should dropped bytes be kept somewhere, and should editors be warned?
- **After a kill, an editor's connection ends with an ordinary close.** One who was owed 600 rulings got 50 and part of a line, with no `bye` and no reset. Rule 8 promises one of those. A client has to treat any close without `bye` as a lost connection, and ignore a line with no end.
- **`fingerprint` takes UTF-16 that has no byte order mark,** if the text is all ASCII. "Two e-mails" then gave a filter that subscribes, and misses a ruling on "email". Should text with zero bytes be refused?
- **A short catch-up waits behind long ones.** One on 10 entries took 4.6 s while 200 others searched 5,000 each, and new rulings wait until it ends. That would matter if thousands returned at once after a restart.
- **Anyone may read every standing ruling,** with a filter of all ones and `since 0`, though `sheet` needs a login.
- **The limits that README.md gives still miss rulings without a warning.** "state of the art design" missed "state-of-the-art design", "email" missed "email1" and "emailʼs", "emails" missed "email", and "corpus" missed "corpora". An editor who subscribed without `since` got `current 3`, and never ruling 2, which concerned them.
