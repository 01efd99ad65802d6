# Notes

## Open questions
- **Should a newcomer get the place of an editor who gave way, but whose connection is still blocked?** Today that editor holds it until they've been sent `bye behind` or are reset, since the ticket allows a reset only to free memory. So in a full broker a newcomer can get `bye full` for about a minute, while `report` counts fewer editors than there are places.
- **Does a broker with under 96 MB have to take the longest rulings?** Eight spellings of 100 bytes, each of many short words, need about 30 MB for their forms. Editors give way for that, but if it still doesn't fit, the publisher's connection is reset and no ruling is made, which limits rule 7. With 32 MB that happens even with no editors.

## Rules that must always hold
1. If my filter contains any listed form of a ruling that's made while I'm subscribed, I get that ruling, once.
2. I get no ruling unless my filter contains one of its forms.
3. If my chapter uses a form, as README.md divides words, the filter that's made from my chapter contains it.
4. Every branch of the tree equals the bitwise union of the filters beneath it.
5. Regrouping never changes who receives a ruling, and nor does another editor's coming or going.
6. If my filter is overfull I'm told so, and I still get my rulings.
7. An editor who stops reading holds up nobody else. However many editors subscribe, and however far behind they fall, a publisher can log in and rule, and the editors who are reading get their rulings, once.
8. I never miss a ruling unawares. What I get has no hole in it, and if it stops short I get `bye behind` or my connection is reset.

## Other rules
- A subscription lasts as long as its connection, and nothing is replayed. The owner wants editors to hear of rulings made while they were away, but that isn't built yet.
- Rule 1 has the limits under "Falling behind" in README.md, which rule 7 needs. `bye behind` is sent even if the connection was ending for another reason.
- Memory is short when the filters, the waiting rulings, 64 KB for each connection and the forms of the command in hand would come to 70% of it. That's checked at each new connection, `subscribe`, `rule` and `forms`. Memory is freed by the page, so many editors may have to give way at once, above all for a long spelling.
- The editor who is furthest behind is the one with the most rulings waiting, whatever their sizes. One who has left, but is still being sent what they're owed, gives way like any other.
- An editor holds their place until their connection ends. That may be up to 2 s after `bye behind`, unless they close it first.
- Once three quarters of the connections are taken, a public address that holds many of them is refused more, even for a publisher. Local and private addresses aren't limited.
- While memory is over half full, about a sixth of the connections may pause partway through a filter at once. The listener sends any more `bye full`.
- If memory runs out altogether, any connection may be reset, and the rulings that it was owed are lost.
- A public address may send 30 wrong tokens, and then one every 2 s. Past that it gets `try_later`, unless its token has 16 bytes or more, which is always checked. Local and private addresses aren't limited.
- A refused `subscribe` leaves the editor's old filter in place, and a refused `rule` uses no number.
- An editor's name is only a label. Two connections with the same name are two subscriptions, and each gets its own copy of a ruling.
- Each `rule` is a new ruling, even if its text was sent before. Numbers start again at 1 when the broker restarts.
- A ruling that matched an editor's old filter may arrive just after the reply to their new one.
- An editor who closes just their sending side, or is there at a shutdown, is first sent the rulings that they're owed. A shutdown allows about 25 s for that.
- A client that has neither subscribed nor logged in is dropped after 60 s of silence.
