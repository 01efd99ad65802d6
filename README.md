# Style Rulings by Fingerprint

When a publisher settles a spelling, only the copy editors whose chapters use that word need to hear of it. This program is a broker that passes each such ruling to those editors, and their manuscripts are never uploaded. A ruling on "email" reaches the editor whose chapter says "E-mails", and leaves the others in peace.

This page uses a few words in a special way:
- A **filter** is a Bloom filter of a chapter: 32 KB of bits that the editor makes on their own machine, and sends in place of the text. It can tell that a word might be in the chapter, or certainly isn't. So an editor sometimes gets a ruling that they don't need.
- A **form** is one way of writing a spelling, such as "e-mail" or "emails" for "email". A ruling **concerns** a filter that contains any of its forms.
- An **entry** is a ruling, or the withdrawal of one. The broker numbers the entries, and saves them on its style **sheet**. A ruling **stands** until it's withdrawn.
- A **place** is the broker's room for one editor's connection. It has a limited number of them.

## Trying it
Run `stet build`, which writes the program to tmp/main. Then run these steps in one bash shell. First start a broker that has one publisher, named press, and an empty sheet:

    export PUBLISHERS=press:use-a-long-random-token DATA=$(mktemp -d)
    tmp/main serve --listen 127.0.0.1:7400 &
    sleep 1

An editor makes a filter from their chapter, subscribes with it, and stays connected:

    filter=$(echo 'She sent two E-mails.' | tmp/main fingerprint)
    exec 3<>/dev/tcp/127.0.0.1/7400
    echo "subscribe ann $filter since 0" >&3
    head -n 2 <&3    # subscribed, and then: current 0

The publisher logs in, and makes a ruling:

    exec 4<>/dev/tcp/127.0.0.1/7400
    echo 'login use-a-long-random-token' >&4
    echo 'rule email: One word, no hyphen.' >&4
    head -n 2 <&4    # welcome press, and then: ruled 1 1

That receipt says that it's entry 1, and goes to one editor. The editor hears it, and you can then stop the broker:

    head -n 1 <&3    # ruling 1 email: One word, no hyphen.
    kill $!

## For editors
Commands and replies are lines of UTF-8 over TCP. An editor needs no login.

| Command | Reply |
|-|-|
| `subscribe NAME FILTER` | `subscribed`, or `subscribed overfull 41%` if over a third of the bits are set. Then comes a line for each new entry that concerns the filter. Send the command again to replace the filter. |
| `subscribe NAME FILTER since N` | The same, but it begins with a catch-up on the entries above N, which ends with `current M`. |
| `current` | `current M`, where M is the sheet's last number, or 0. A connection that isn't subscribed gets `error not_subscribed`, even a publisher's. |

A ruling arrives as `ruling NUMBER SPELLINGS: DECISION`. A withdrawal arrives as `withdrawal ITS_NUMBER RULINGS_NUMBER SPELLINGS: DECISION`, under the same limits, and concerns each filter that contains a form of its ruling. So **if you apply a ruling and send your revised filter, you won't hear of its withdrawal,** unless the ruling lists the new spelling too.

### Making a filter
`tmp/main fingerprint < chapter.txt` prints a chapter's filter. It refuses a text that isn't UTF-8, has a zero byte (as UTF-16 usually does) or has no words. It then prints no filter, gives the reason on standard error, and exits with 1.

A filter is overfull at about 26,000 different words and pairs of words, and then gets many rulings that it doesn't need. The cure is to divide the chapters among several connections.

A filter holds no text, but anyone who has one can test guesses at words and pairs of words.

### Catching up
After `subscribed` come the entries above N that concern the filter, in order and in their usual lines. Then comes `current M`, where M was the sheet's last number on subscribing, or 0. Entries above M follow that line.
- A withdrawn ruling is left out, but its withdrawal is sent. One that's withdrawn during the catch-up may be sent or not.
- No entry is sent twice on one connection.
- An N that isn't all digits, or is above the sheet's last number, gets `error bad_since`, and any old filter stays.
- A catch-up doesn't count as waiting rulings, but the entries that are made meanwhile do. A publisher's receipt doesn't count later catch-ups.

| When | The N to give |
|-|-|
| A new chapter | 0 |
| A revised chapter | 0, since its new words may have old rulings. On the same connection you get only what's news to you. On a new one, skip the numbers that you already have. |
| A chapter that was signed off, and comes back unchanged | The M that `current` gave at sign-off. If that filter was sent without `since`, give 0. |
| After a lost connection or `bye behind`, with the same chapter | The first number in the last whole `ruling`, `withdrawal` or `current` line since that chapter's `subscribed`. If there was none, give the same N as last time. If you subscribed without `since`, give 0. |

Don't just give the highest number that you've seen. If a revision's catch-up was cut short, there may be lower ones that you're still owed.

A catch-up on 5,000 rulings of a word or two takes about a third of a second, or a second if all the words are very long. Catch-ups that run at once share that speed, and one whose editor stops reading holds up nobody. A catch-up goes on even after its editor has closed the connection, which slows the others. So it's better to wait than to close and try again.

### Asking for the current number
An editor who is subscribed may send `current` as often as they like, to note the number beside a chapter or to see that the connection is alive. It needs no login, saves nothing, and leaves their filter and their place as they were.
- Their waiting entries up to M come before the reply, and entries above M follow it.
- It isn't a catch-up. If the filter was sent without `since`, there may be older entries that concern it and were never sent.
- An editor who has fallen behind may get just `bye behind`, with no reply, since M could be past entries that they missed.

### Falling behind
An editor who stops reading holds up nobody else. Their waiting rulings don't get a `rule` or a `subscribe` refused, though they can leave too little memory for the very longest rulings (see Memory and files). Instead, that editor may lose their subscription:
- Once 1,000 rulings are waiting for them, they get those and no more.
- When memory is short, the editors who have the most rulings waiting give way until there's room, and those rulings are dropped. Nobody gives way who has fewer than 16 waiting, since an editor who is reading may have a few.

Either way they get an unbroken first part of their rulings, and then `bye behind`. Whatever they send once they're behind is ignored, and costs them nothing. They have **60 s after the broker's last line** to finish reading, and hold their place until they close or that's up. A shutdown cuts those 60 s to 2 s. A connection that blocks the broker's writes for 60 s is reset.

## For publishers
A publisher logs in with their token, and can then use the other commands on that connection.

| Command | Reply |
|-|-|
| `login TOKEN` | `welcome NAME` |
| `rule SPELLINGS: DECISION` | `ruled NUMBER RECIPIENT_COUNT` |
| `withdraw NUMBER` | `withdrew ITS_NUMBER RECIPIENT_COUNT` |
| `sheet` | `sheet COUNT`, and then `standing NUMBER SPELLINGS: DECISION` for each ruling that isn't withdrawn, in order |
| `forms SPELLINGS` | `forms FORM, FORM, …`, which lists what such a ruling would look for |
| `report` | `editors COUNT overfull COUNT`, and then `overfull NAME 41%` for each, fullest first |

### Writing a ruling
SPELLINGS is 1 to 8 words or phrases of up to 100 bytes, as in `color, colour`. Commas divide them, except for one that has 0 to 9 straight before and after it, so `1,000` is one spelling and `1, 000` is two. They end at the first colon that has a space after it, so `9:30` and `re:Invent` are read whole, and a ruling with no such colon gets `bad_ruling`. Inside a spelling, a comma or a colon is read as it is in a chapter. A ruling may have 2,000 bytes, and editors get it as it was sent.

The broker finds each spelling's hyphenated, spaced and plural forms, with or without capitals (see Forms). You have to list any others:
- Accents and initials make spellings of their own. "cafe" misses "café" and "USA" misses "U.S.A.", so write `cafe, café` and `USA, U.S.A.`
- Only a comma divides spellings. `color/colour` is one phrase, and misses "colour".
- List the spelling that you want as well as the one that you don't, as in `rule whilst, while: Use while.` Editors who have made the change then hear if you withdraw it.

A ruling names no publisher and no book, so it goes to every editor whom it concerns. Repeated or conflicting rulings all stand, each with its own number. Any publisher may withdraw any standing ruling, and any other number gets `error no_ruling`.

### If you get no receipt
An entry is saved before anyone is told of it, and numbers carry on after a restart or a crash. One that can't be saved gets `error not_saved`, and reaches nobody. It may yet be on the sheet after the broker's next restart, though `sheet` didn't list it before. So may an entry whose publisher's connection was reset. Look at `sheet` before you send either again, and once more after a restart.

## Errors and lost connections
A refusal is `error CODE ADVICE`. If there's room (see Places), the connection stays open after `bad_name`, `bad_filter`, `bad_spelling`, `bad_ruling`, `bad_since`, `no_ruling`, `not_saved`, `not_logged_in`, `not_subscribed` and `full`. It's closed after `bad_command`, `bad_token` and `try_later`. The broker may also end it with `bye` and one of `shutdown`, `behind`, `idle`, `too_long` and `full`.

If the broker is killed or gets a SIGHUP, a connection can end with an ordinary close and no `bye`, even partway through a line. **A client should treat that as a lost connection, and ignore the unfinished line.** An editor can then reconnect and catch up.

## Running a broker
`tmp/main serve --listen HOST:PORT` reads these environment variables:

| Variable | Meaning |
|-|-|
| `PUBLISHERS` | It has a `name:token` pair for each publisher, separated by commas. |
| `DATA` | It names the sheet's folder, which is otherwise `data`. If the broker can't use that folder, it says so and doesn't start. |
| `STET_MEMORY` | It limits the broker's memory, as in `512M`. Otherwise the limit is the machine's or the container's. |

Stop the broker with SIGTERM or SIGINT, so that editors are first sent what they're owed. A SIGHUP, as from closing its terminal, acts as a kill.

No filter, editor's name or token is saved. Anyone who can reach the port may subscribe, and so read the rulings, but only a publisher may rule. There's no TLS, and hostile clients can crowd the port, so use a private network or a tunnel.

### Places
The broker allows four connections for each MB that it may use, or fewer if it's short of files. Editors may take all but 8 of those, which are left for publishers. There are 10,000 places at most, and that many editors need a limit of 2.7 GB. They take about 850 MB, or 1.3 GB if they all fall behind on the same rulings.

A `subscribe` that finds no place gets `bye full` and is closed. If the connection has logged in, it gets `error full` and stays open. An editor who has a place may replace their filter even when all the places are held, and a newcomer can't take theirs. One who has given way (see Falling behind) holds it until their connection ends, so for a minute or two a newcomer may be refused while `report` counts fewer editors.

A connection that was refused, and has neither subscribed nor logged in, stays open only while there's room. Whenever such connections and the editors would together take one of the 8, the earliest to be refused gets `bye full` and is closed. So when every place is held, `bye full` comes straight after the error.

`bye full` can also reach two other clients, who should connect again:
- An editor who pauses partway through sending a filter, even a revised one, can get it and lose their place. While memory is over half full, only about a sixth of the connections may pause like that at once.
- A publisher can get it at a full broker while eight newcomers are still sending their first line, since they can't be told from publishers until then.

### Memory and files
The longest rulings, with eight spellings of many short words, need at least 96 MB to make, to withdraw or to catch up on. Even that isn't always enough in a full broker whose editors have stopped reading, so allow more. With too little, the connection that asked may be reset.

Allow at least 1,024 open files (`ulimit -n`). With few files, a crowd at a full broker can get a ruling `not_saved`, or a catch-up reset. With 300 newcomers, a ruling failed in 8 of 12 runs at 256 files, and in none at 1,024.

### The sheet's file
The sheet is the file sheet.log, which may outgrow memory. It has a line for each entry, with a checksum, so don't edit it. The broker reads and copies it as it starts, and won't start while another broker has the folder.

A broker that was killed starts again by itself. It drops an unfinished last line, which is one that has no line end and could be the start of the next entry, and logs that. It keeps an entry that lacks only its line end. **A sheet that was cut short can't be told from a crash,** so the broker starts without the lost entries, and gives out their numbers again.

For any other damage it doesn't start, leaves the sheet alone, and logs `the sheet is damaged after entry N`. That includes the zero bytes that a power cut can leave in the entry that was being saved. To get going again, copy sheet.log somewhere safe, do one of these, and start the broker:
- Undo the damage, if you can. For CR LF line ends, that's `tr -d '\r' < COPY > sheet.log`.
- Put a backup in its place.
- Keep just the good entries, with `head -n N COPY > sheet.log`. If a power cut spoiled only the last entry, that loses nothing that anyone was told of.

If entries were lost, make them again, and have every editor reconnect and catch up with `since 0`, since the numbers that they hold may now mean something else.

### Backups
You can copy sheet.log at any time, but **stop the broker before you restore it.** Once somebody else has changed the sheet's length, put another file in its place or removed it, every `rule` and `withdraw` gets `error not_saved`, and the log says why. The broker leaves that file alone until a restart takes it up. Meanwhile a catch-up or a `sheet` may be reset, or have that file's entries.

The broker looks at each `rule` and `withdraw`. It can't notice these:
- An edit in place that keeps the length, or a change that's undone before it looks. It goes on adding entries after what's there.
- A change that leaves, past its last entry, just the bytes of its own failed or interrupted save, a first part of them, or zeros in their place. It takes those for its own, and removes them.
- A change in the instant between its look and its write, which may add one entry to the other file. Nobody is told of that entry.
- A restore while it's starting, which its own copy of the sheet may replace.

## How rulings find their editors

### Forms
A spelling is read as words, just as a chapter is (see Filters). It stands for itself and its plurals, on the last word or the first ("mothers-in-law"). Each of those is listed:
- with its joints as they were given
- with its words closed up, hyphenated and spaced: in every mix for up to four words, and all alike for more
- with any one word split between any two characters by a hyphen or a space, so that "website" finds "web site". Its other joints stay as they were given, and a letter keeps its accents.

A word's regular plural adds "es" after s, x, z, ch or sh. It turns a final y into "ies", except in ay, ey, oy, buy or guy. Otherwise it adds "s". The word also has a plural for each of these endings that it has:

    a/ae  by/bys  ch/chs  child/children  eau/eaux  enon/ena  ex/ices  f/ves  fe/ves  foot/feet
    goose/geese  is/es  ix/ices  louse/lice  ma/mata  man/men  mouse/mice  o/oes  ox/oxen
    person/people  rion/ria  tooth/teeth  um/a  us/i  z/zzes

That has some limits:
- Give the singular, since a plural isn't turned back into one.
- There are no other plurals. Give one such as "corpora" as a spelling of its own, as in `corpus, corpora`. The endings also make some real words by accident, so a ruling on "US" reaches every chapter that has "I".
- Past four words, a phrase's joints change all alike. So a ruling on "state of the art design" misses "state-of-the-art design", unless that's given too.
- A word ends only where step 1 below says. So "email" isn't found in "email1", "emailʼs" (with U+02BC, which is a letter), or a run of text with no gaps, such as Chinese.

### Filters
To make a filter without this program:
1. Drop invisible characters (Unicode's Cf and Default_Ignorable_Code_Point). Read two kinds of emoji as spaces: U+2139, and 0 to 9 followed by U+20E3. A word is a run of letters, marks and decimal digits, less any marks at its start. Put each in NFD, fold its case fully, and put it in NFC.
2. The terms are each word, and each pair of neighboring words. A pair is joined by `-` if there's a dash (Pd) between them, and otherwise by a space.
3. A term sets four bits: the first four big-endian 32-bit numbers of its SHA-256, each modulo 262,144.
4. Bit n is `1 << n % 8` in byte `n / 8`. Send all 32,768 bytes in base64.

A filter *contains* a form if it has all the bits of that form's terms.

### The tree
Each editor's filter is a leaf of a balanced binary tree, and each branch holds the union of its two children. A search skips any branch that contains none of the forms. A newcomer goes beside the leaf that's most like it. Whenever an editor comes or goes, each branch above them is regrouped so that its unions have fewer bits set (src/regroup.stet).

## What's proved, and what's tested
`stet prove` proves rules for every input, and `stet test --scripts` tries examples and simulated failures. The proofs cover calls that return, so they say nothing of a panic or of memory running out. They trust Stet's libraries for base64, SHA-256, files, sockets and checking a token. What they say of routing and delivering a ruling goes for a withdrawal too.

The proofs cover one run of the broker. Reading the sheet back from its file is only tested. So it's only tested that a restart or a crash loses no entry, uses no number again, and brings back no withdrawn ruling. So is that a damaged sheet is left alone.

These rules are proved:
- **Making a filter.** A text's filter has just the bits that step 3 gives for the terms that were found in it. So it contains any form whose terms were all found. `fingerprint` prints it only for UTF-8 that has a term and no zero byte. Finding the terms is only tested.
- **Sending it.** A filter is written and read as step 4 says, and any 32,768 bytes can be read as one. A `subscribe` that succeeds gives the broker just the bits that were sent.
- **Overfull.** A filter is overfull exactly when over a third of its bits are set. The reply that's made for a `subscribe` says so, with the percentage rounded up. The list in `report` is only tested.
- **Routing.** A ruling looks for the bits of every form that was listed for it. It's queued exactly once for each subscriber whose filter has all the bits of any of them, and for nobody else. The exception is an editor who has fallen behind, by having 1,000 rulings waiting or by giving way. Nothing is ever queued for them again. Listing the forms is only tested.
- **Receipts.** Each ruling or withdrawal takes the next number. The reply that's made for it has that number, and counts just the editors for whom it was queued.
- **Queues.** A queue holds at most 1,000 rulings, in the order of their numbers, and none twice. Its oldest ruling is taken first. Replacing a filter keeps the queue, and so does leaving, until the connection ends. None of those touches another editor's queue or filter.
- **Giving way.** An editor only gives way after memory was found to be short. It's one who has the most rulings waiting, and at least 16, and nobody else's queue or filter is touched. An editor who loses a waiting ruling is marked as behind. Measuring the memory, and that this frees enough, are only tested.
- **Delivery.** Unless the connection breaks, each ruling that's taken from its queue is written to it, once and in order, with its own number and text. So is what's left in the queue when it ends, and then `bye behind` if the editor is marked as behind. No ruling follows one whose write failed. That a waiting connection wakes up to take its queue is only tested.
- **Saving.** An entry is only queued, or given a receipt, after it has been written to the sheet's file and that has been synced. A save cuts the file only at the sheet's end, and it cuts or adds only after a check that nobody else has changed the file. What that check notices is only tested.
- **Withdrawing.** A ruling stands from when it's made until it's withdrawn, and never again. A withdrawal has the text that was read from the file for its ruling, and looks for the same forms. That only a standing ruling is withdrawn is checked on every call.
- **Catching up.**
  - A catch-up uses the filter and the N that were sent. It sends only standing rulings and withdrawals that concern the filter, from above N up to M, in order.
  - It skips the entries that the connection remembers sending, and no entry is remembered unless it was sent.
  - `current M` comes only once all such entries have been sent, now or earlier. If a catch-up stops short, the connection is reset.
  - It's only tested that `since` starts a catch-up at all, and that it uses the sheet as it was on subscribing. So is that the connection never forgets what it has sent, and that no entry falls between the catch-up and what follows it, or comes in both.
- **Asking for the current number.**
  - The reply has the last number of the sheet, as it was read after the editor asked.
  - An editor only gets it if they weren't behind then, all that was waiting for them has been written, and they didn't give way meanwhile.
  - Asking uses no file, and changes nothing in the broker but that editor's queue.
  - It's only tested that the number is no lower than any that anyone was told of, that later entries follow the reply, and that a stranger gets `not_subscribed`.
- **Places.** The places that are worked out from a limit on connections are 8 fewer than it, and 10,000 at most. The broker refuses a `subscribe` just when it's a newcomer's and all of them are held. An editor keeps their place until their connection ends. That the limit is the listener's own, that only refused or closing connections leave to make room, and that a publisher then gets in, are only tested.
- **The tree.** Every branch equals the bitwise union of the filters beneath it, and the tree stays balanced. Regrouping never changes who receives a ruling, and nor does another editor's coming or going.
- **Logins.** A connection can't use `rule`, `withdraw`, `forms`, `report` or `sheet` until it has passed a check of a token. That the check is of the token that it sent, against `PUBLISHERS`, is only tested. A login doesn't keep the rulings secret, since anyone can catch up on them all.

The compiler checks that `fingerprint` uses no network and runs no other program. The length and characters of an editor's name are checked at run time.

Besides what's named above, these are only tested:
- Telling commands apart, reading a ruling's line, and sending each reply and the other `bye`s.
- The list and the count in `sheet`, and reading a `since` or a withdrawal's number.
- That a catch-up is quick and holds up nobody, and that no filter, name or token is saved.
- That a stalled editor holds up nobody, is reset after 60 s, and leaves the tree when reset.
- That an editor has 60 s to finish reading, whatever they send.
- Races between publishers and editors, and shutdowns.
- The refusals for too many wrong tokens and too many connections.
- That an editor's connection shows nothing of another's chapter, and that a token isn't logged.
- That similar filters end up close together.

The scripts run the built program. test/model.py follows the recipes under Forms and Filters, and reads the plural endings from this page.

| Script | What it checks |
|-|-|
| test/recipes.py | Filters match the model's for every character that Python's Unicode assigns, private ones apart, and for mixed texts. So do whole lists of forms, in Latin, Greek and Cyrillic. |
| test/load.py | Deliveries to 2,000 editors match the model's. slow/full_load.sh does that for 10,000. |
| test/giving_way.py | With 32 MB, and up to as many editors as can connect, those who are furthest behind give way and nobody else is held up. slow/low_memory.sh runs this and the next two with 128 MB. |
| test/places.py | A full broker turns editors away, and still lets eight publishers in. |
| test/long_rulings.py | Waiting rulings leave room for long spellings. A full broker with 96 MB takes the longest rulings, when its editors are idle or catching up. |
| test/large_sheet.py | A 32 MB broker serves a 40 MB sheet, with every editor stalled in a catch-up. |
| test/catch_ups.py | Catch-ups are quick, meet new rulings exactly, and don't hold up a publisher. |
| test/kills.py | Kills lose nothing that anyone was told of. |
| test/restore.py | A backup that's copied or moved over a running broker's sheet is left alone, and making one disturbs nothing. |
| test/current.py | `current` is exact among new rulings, and a flood of it holds up nobody. |
| test/behind.py | An editor who is behind gets their whole backlog, whatever they send as they read it. They hold their place until they close, and a shutdown doesn't wait for them. |
| test/refused.py | A publisher gets into a full broker past hundreds of refused editors, whether they go on sending or stop reading. |
| slow/stalled_editors.py | A publisher and one editor carry on while 9,999 others never read. |
