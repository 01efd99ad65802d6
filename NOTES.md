# Notes

## Open questions
None.

## Rules that must always hold
"I" is an editor. A withdrawal is delivered as a ruling is, so what's said here of delivering rulings goes for withdrawals too.

1. If my filter contains any listed form of a ruling that's made while I'm subscribed, I get that ruling, once. No entry is sent twice on one connection, even by a catch-up.
2. I get no ruling unless my filter contains one of its forms.
3. If my chapter uses a form, as README.md divides words, the filter that's made from my chapter contains it.
4. Every branch of the tree equals the bitwise union of the filters beneath it.
5. Regrouping never changes who receives a ruling, and nor does another editor's coming or going.
6. If my filter is overfull I'm told so, and I still get my rulings.
7. No editor holds up anybody else by not reading, by catching up or by staying after a refusal. However many there are, and however far behind they fall, a publisher can log in and rule, and the editors who are reading get their rulings.
8. I never miss a ruling unawares. What I get has no hole in it, and if it stops short I get `bye behind` or my connection is reset. The exception is a kill or a SIGHUP, which can end it with an ordinary close, partway through a line.
9. When I get `current M`, after a catch-up or by asking, this connection has been sent every standing ruling and every withdrawal from above my N up to M that concerns my filter. If I sent that filter without `since`, my N is what the sheet's last number was then. Nothing falls between the catch-up and what follows it. The M that I get by asking is never above the sheet's last number, or below a number that anyone was told of before I asked.
10. Once anyone has been told of an entry, it survives a crash, and its number never means anything else. A broker that's killed at any moment starts again with no repair. It never removes or overwrites a whole entry, except its own that nobody was told of.
11. No catch-up gives me a ruling that was withdrawn before I asked, and its length alone never puts me behind.
12. My asking for `current` changes nothing on the sheet, or for anybody else.
13. No filter, editor's name or token is saved.

README.md gives the limits of rule 1 under "Falling behind", those of rule 7 under "Catching up", "If you get no receipt", "Places" and "Memory and files", and those of rule 10 under "The sheet's file" and "Backups".

## Other rules
- A subscription lasts as long as its connection. So does the broker's memory of what it has sent, so a new connection may be sent an entry again.
- Memory is short when the filters, the waiting rulings, 64 KB for each connection and the forms of the command in hand would come to 70% of it. That's checked at each new connection, `subscribe`, `rule`, `withdraw` and `forms`. Memory is freed by the page, so many editors may have to give way at once, above all for a long spelling.
- The editor who is furthest behind is the one with the most rulings waiting, whatever their sizes. One who has left, but is still being sent what they're owed, gives way like any other.
- The 60 s to finish reading also go for an editor who has been sent any entry, and is then closed for another reason, such as `bad_command` or `too_long`. A shutdown ends those at once. One who was sent no entry has 2 s, and if they have no place, that ends as soon as their room is needed.
- Refused connections also leave while fewer than 4 connections are free, as when many publishers are logged in. One that's first refused while 70% of the memory is in use leaves at once. One that isn't reading is reset, with no `bye full`.
- Once three quarters of the connections are taken, a public address that holds many of them is refused more, even for a publisher. Local and private addresses aren't limited.
- If memory runs out altogether, any connection may be reset, and the rulings that it was owed are lost.
- A public address may send 30 wrong tokens, and then one every 2 s. Past that it gets `try_later`, unless its token has 16 bytes or more, which is always checked. Local and private addresses aren't limited.
- A refused `subscribe` leaves the editor's old filter in place.
- A refused `rule` or `withdraw` uses no number, unless it got `not_saved`, the disk kept it after all, and the broker stops before the next entry.
- An unfinished last line could be the start of the next entry if it has that entry's number and layout, and no whole entry begins it. A ruling's text may be any printable UTF-8 of under 2,000 bytes. A withdrawal has to match its ruling, and its checksum.
- If the disk has no room for the line end that the last entry lacks, the broker doesn't start.
- Once the broker has seen somebody else's change to the sheet, putting the file back doesn't help until a restart. A line that's malformed, such as `withdraw x`, still gets its usual error.
- An editor's name is only a label. Two connections with the same name are two subscriptions, and each gets its own copy of a ruling.
- A ruling that matched an editor's old filter may arrive just after the reply to their new one. With `since`, it comes before the reply.
- An editor who closes just their sending side, or is there at a shutdown, is first sent the rulings that they're owed. A shutdown allows about 25 s for that. One who is behind gets `bye behind`, whatever else was ending the connection.
- An editor who falls behind during a catch-up is still sent the rest of it, and `current`. One who is behind already when they ask gets neither.
- A `current` gets no reply if its editor is behind already, or gives way before the reply, since M would break rule 9. One who only reaches 1,000 waiting rulings after it's read still gets the reply, and then the rest and `bye behind`.
- A catch-up or a `sheet` that can't be finished, as when the disk can't be read or a shutdown's time is up, ends with a reset.
- The broker keeps up to a bit in memory for each entry, to know which are withdrawn, and each connection as much again, to know which it was sent. The connections' bits aren't counted for giving way, so a sheet of millions of entries needs a larger limit for many editors.
- A `sheet` lists the rulings that were standing when it was asked for, however long it takes to read.
- A number may have zeros in front, but no sign. A `since` with nothing after it, or with several words, gets `bad_since`, and such a `withdraw` gets `no_ruling`.
- A client that has neither subscribed nor logged in is dropped after 60 s of silence. If it has sent nothing at all, it may get `bye full` sooner, when a newcomer finds every connection taken.
