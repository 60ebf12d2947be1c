# Reviews

## 9 January 2027, at 623ce19

One small bug was found. In the cases below, a hearing is in March 2027, 10:00–15:00, is chaired in English and needs isiZulu, and Anna and Ben work English ⇄ isiZulu and are booked for it, unless a case says otherwise.

### What was tried

- **The built page in Chromium, with real keys and clicks:** years of two and five digits, a trip of "2,5" hours, leave until 9999, double clicks, Ctrl+Z and Back with a form open, Undo and Put back with a second tab, full storage, odd file names, and opening a file over a tour and undoing that. No saved work was lost without a message.
- **The notice and the sheets:** towns with several hearings and differing languages, hearings at the same hour, all fifteen languages, and printing while a message shows.
- **Filling,** on over 46,000 random tours of up to nine hearings and 23 people. It never failed, made a needless booking, proposed more on a second go, or missed one or two people who could have added a language at no cost. Larger tours were only timed.

### Bug: a pasted no-break space splits a town in two

- **Input.** Cape Town is on the 1st and Durban on the 8th. Add a hearing on the 9th, and paste `Cape Town` into **Town** with a no-break space (U+00A0) between the words, as text from Word or a web page often has. Book Anna and Ben.
- **Right answer.** It's Cape Town, since nobody can see a difference, and the ticket gives each town one entry. With an ordinary space, the notice has one Cape Town entry with both dates. It also leaves isiZulu off the 9th, since the trip from Durban takes 20 h and there are 10.
- **What it did.** The form suggested Cape Town, and said neither that another hearing is there nor that the town isn't on the map. Once saved, the notice had two entries headed "Cape Town", with Durban between them. Anna and Ben were counted on the 9th, and isiZulu was advertised there. The only sign was a warning that the trip from Durban hasn't been checked, since "one of the towns isn't on the map".

### For the owner to decide

Each of these was seen, and could hurt a user. README.md allows the first five.

1. **Filling can freeze the page for a minute or more, and again at each untick.** It can't be stopped, and nothing can be unticked until it has run once. Take 27 empty hearings, one a day, that each need all eleven other official languages, and 60 interpreters who each work two pairs. That took 50 s, and 50 s more to untick one hearing. With a more mixed roster it took 94 s. README.md's longest figure is 18 s.
2. **Filling can win one language where it could win two.** With Anna alone and no bookings, Cape Town is on the 1st, and Durban is on the 2nd at 09:00–12:00 and 17:00–20:00. It gives her to Cape Town, and says "Too few people are free" at both Durban hearings, though she could do both.
3. **An untimed trip is enough to advertise a language.** Cape Town is at 09:00–12:00, and Nelspruit is at 14:00–17:00 on the same day. The map knows Nelspruit only as Mbombela, so the notice offers isiZulu at both. There's a warning beside it, but Copy and Print don't ask.
4. **Two towns with one name now share an entry.** Middelburg on the 1st and the other Middelburg on the 2nd, each at "Town Hall", read as one place with two dates. Both are ready, with no travel counted. Only the form hints at it.
5. **An advertised language may not reach another.** With no relays, Anna working English ⇄ isiZulu and Ben English ⇄ isiXhosa, the notice offers both, though neither reaches the other. The brief allows this, and only the coordinator is told.
6. **A language that's typed but not picked is dropped.** Edit a hearing, type "isiXhosa" in its languages, press Tab, and save. It's saved without isiXhosa and with no message. It's then ready, and "Every language that a town needs is on the notice."
7. **Two hearings in a town on one day look alike in the list of sheets.** City Hall at 10:00 and Library at 17:00 are both "Durban, Mon 1 March 2027", so it's easy to pick the wrong one.
8. **A first entry that's longer than a page leaves the title alone on page 1.** That was with 30 hearings in Durban, printed to an A4 PDF.
9. **The form respells a town that's on the map.** "durban" is saved as "Durban", so the ticket's case 3 only shows "durban" for a tour that came from a file.
