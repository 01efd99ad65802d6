# Reviews

## 2027-01-08, at bfc03f4
Tried on the built broker:
- Four publishers making 9,094 rulings and withdrawals, while 550 connections caught up, revised their filters and asked for `current`. Every M had all that it was owed before it, once, and the sheet was the same after a kill.
- The edges of each command, odd spellings, a line cut off by a close, half-closes, a shutdown in a catch-up and a write that fails.
- 9,999 editors with the longest ruling (0.5 s), a sheet of a million entries in 32 MB, a 21 MB chapter, and crowds at a full broker.
- sheet.log damaged, cut short, removed, replaced and linked, a second broker, and kills during the copy at startup.

No bug was found in routing, catching up or `current`.

### Bugs
Below, "the three entries" are `rule pear: Lower case.`, `rule email: One word.` and `withdraw 1`, made in an empty folder.

**1. Damage to several lines at the sheet's end erases them all, and that can be the whole sheet.**
- Input: make the three entries, and stop the broker. Change sheet.log's line ends to CR LF, as a text-mode copy or a git checkout may, and start it.
- Right: it doesn't start, and leaves the file alone. README.md says that it drops a damaged last line, and "won't start on other damage". No crash spoils three lines.
- Seen: it logs "dropping an unfinished entry from the sheet, after entry 0", cuts the file to 0 bytes and starts. `sheet` gets `sheet 0`, and the next ruling is number 1 again. After three new rulings, an editor who returns with `since 3` gets `current 3` and none of them, though all concern their chapter.
- The same happened to a sheet of 50 short rulings, though one of 60 was refused. With the last 512 bytes of 100 rulings zeroed, 14 were erased. With just the line end after entry 2 of the three changed to a space, entries 2 and 3 were erased, and the withdrawn ruling stood again. Each time the log spoke of one entry.

**2. If sheet.log is replaced by a longer one while the broker runs, the broker cuts it, and may give receipts for rulings that it then loses.**
- Input: start a broker on an empty folder. Restore a backup of the three entries, by copying it over sheet.log. Send `rule website: Closed up.`
- Right: `error not_saved`, with the file left alone, which is what a shorter file gets.
- Seen: `ruled 1 0`, and nothing in the log. The restored entries are gone, and the file has only the new ruling.
- If `rule a: b` was made before the copy, the first try gets `error not_saved` and the second `ruled 2 0`. The file is then `818fc21e ruling 1 pear:71071253 ruling 2 website: Closed up.`, on one line. A restart drops that, so ruling 2 is lost after its receipt, against rule 10.

**3. With few files allowed, editors who are turned away make a ruling fail.** This is minor, and passes within a second.
- Input: start a broker on an existing sheet, with `ulimit -n 128`. Log in, and fill the 72 places. Have 300 more editors subscribe at once, and stay connected for 3 s. Meanwhile send `withdraw 1` and `rule pear: x`, and have a subscribed editor catch up.
- Right: all three work, by rule 7. README.md says that the broker allows fewer connections if it's short of files.
- Seen: both commands got `error not_saved`, and the editor was reset. The log says "too many files are open". With 256 files and 300 silent newcomers a catch-up was reset. With 400, 512, 1,024 and 4,096 nothing failed.

### For the owner to decide
- **A damaged last line is dropped even if people were told of it,** as README.md says. With one letter of the third entry changed, or just its line end gone, the withdrawn ruling stood again and number 3 went to a new ruling. An editor with `since 3` never got that one. A file that's cut at a line's end does the same, with nothing in the log. Should dropped bytes be kept somewhere, and should editors be warned?
- **After a kill, an editor's connection ends with an ordinary close.** One who was owed 600 rulings got 50 and part of a line, with no `bye` and no reset. Rule 8 promises one of those. A client has to treat any close without `bye` as a lost connection, and ignore a line with no end.
- **`fingerprint` takes UTF-16 that has no byte order mark,** if the text is all ASCII. "Two e-mails" then gave a filter that subscribes, and misses a ruling on "email". Should text with zero bytes be refused?
- **A short catch-up waits behind long ones.** One on 10 entries took 4.6 s while 200 others searched 5,000 each, and new rulings wait until it ends. That would matter if thousands returned at once after a restart.
- **Anyone may read every standing ruling,** with a filter of all ones and `since 0`, though `sheet` needs a login.
- **The limits that README.md gives still miss rulings without a warning.** "state of the art design" missed "state-of-the-art design", "email" missed "email1" and "emailʼs", "emails" missed "email", and "corpus" missed "corpora". An editor who subscribed without `since` got `current 3`, and never ruling 2, which concerned them.

## 2027-01-08, at 646d1c9
The code is as it was in the review above, so its bugs stand. Tried on the built broker, where that review didn't look:
- Up to 10,000 editors all returning with `since` at once (11 s), also with 1,024 and 4,096 files. 10,000 editors whose filters are a quarter full, with the longest rulings and a shutdown.
- 320,000 rulings, revisions and reconnections in full brokers of 32, 96 and 512 MB, whose memory didn't grow. The longest rulings among stalled editors.
- A slow or failing sync, with publishers who are reset or shut down during it. SIGTERM, SIGINT and SIGHUP with a backlog.
- The folder moved or swapped, sheet.log rotated or renamed over, 500,000 withdrawals, and odd values of `PUBLISHERS` and `DATA`.
- 257,723 code points, each in a chapter and in a ruling, with none missed. `fingerprint` with huge words and broken streams.

No wrong routing was found, and no entry was lost after its receipt. The three bugs are all at the broker's limits.

### Bugs
**1. With 96 MB, stalled editors can make the longest ruling fail, and a withdrawal that failed so takes effect after a restart.**
- Input: start with `STET_MEMORY=96M`. Subscribe 376 editors who never read, on test/harness.py's narrow sockets, with the chapters "w0" to "w375". Send `rule LONG: x`, where LONG is eight spellings of 25 words: `ama abo aco … axo ama`, `bma bbo bco … bxo bma`, and so on to h. Send 60 rounds of `rule wN: ` and 1,990 x's, for each N. Then send `rule LONG: x` twice, `rule pear: x` and `withdraw 1`, each on a new connection.
- Right: each gets its receipt. README.md says that 96 MB is enough to make or withdraw the longest rulings, and that waiting rulings never get a `rule` refused. So does rule 7.
- Seen: the short ruling worked, and the other three connections were reset. The log says "there isn't enough memory left to copy its data". `sheet` still listed ruling 1, but after a restart it was withdrawn, and nobody had been told.
- It depends on the backlog and on timing. With such spellings it failed in five of six runs of 60 rounds, and in one of 57. It didn't with 55 or fewer, with 63 or more, or with 128 MB.

**2. An editor who is behind, and asks for `current` while reading their backlog, loses the end of it and `bye behind`.**
- Input: subscribe with "email" on an ordinary socket, and don't read. Send `rule email: ` and 200 x's until a receipt counts 0, which takes about 2,650. Then have the editor read 100 lines a second, and send `current` every 5 s.
- Right: every ruling that was counted for them, and then `bye behind`, as under "Falling behind" in README.md. They may ask "as often as they like", to see that the connection is alive. An editor who didn't ask got it all.
- Seen: 1,923 of 2,650 rulings, and then a reset. Asking every 1 s or 10 s lost 907 and 238. In some runs only the write of `current` saw the reset, and the reader saw an ordinary close with no `bye`. A catch-up can make up the loss.

**3. At a full broker, eight editors whose `subscribe` was refused keep a publisher out.**
- Input: start with `STET_MEMORY=32M` and an empty sheet, and fill the 120 places. Eight more editors subscribe with `since 5`, get `error bad_since`, and stay connected. A publisher then connects from the same address, as all do through a tunnel.
- Right: `welcome press`. README.md says that editors leave 8 connections "so that a publisher can always get in", and so does rule 7. These clients aren't hostile: an older backup of the sheet would give them that error.
- Seen: `bye full` at 0, 10 and 50 s, and a login at 65 s. When the eight were named "José", got `bad_name` and then sent `current` every 5 s, the publisher was still shut out when the trial ended at 130 s. One from another address got in.

### For the owner to decide
- **A ruling that ends in a reset may be on the sheet after a restart, though `sheet` didn't list it.** In a full 32 MB broker the longest ruling was reset, as README.md allows. `sheet` gave 0, and after a clean restart 1. README.md warns of that only for `not_saved`.
- **An editor who pauses while replacing their filter can lose their place.** NOTES.md allows it, but README.md says that they "may always replace their filter". In a nearly full 256 MB broker, after a few rounds of revisions, 1,000 editors paused for 2 s and 139 got `bye full`. A fresh broker kept them all.
- **An editor who closes normally during a catch-up is still searched for,** and counted in `report`. After 100 did so on 5,000 rulings, another's catch-up took 16 s and not 0.2 s. Clients that time out and try again would make a long wait longer.
- **Some everyday rulings miss the very chapters that they're meant to correct.** "cafe" missed "café" and the reverse, and "naive" missed "naïve". "USA" missed "U.S.A.", "CO2" missed "CO₂", and "passerby" missed "passersby". `color/colour` and `color; colour` are each taken as one phrase, and missed "colour". All follow README.md's recipe, but its list of limits doesn't mention accents or initials.
- **`fingerprint` takes empty input,** which is what a failed converter gives it in a pipe. The filter gets `subscribed`, and never a ruling. Should a text with no words be refused?
- **SIGHUP acts as a kill,** so closing the broker's terminal ends connections with no `bye` or reset. An editor who was owed 600 rulings got 50 and part of a line. SIGTERM and SIGINT sent them all.
