# Reviews

## 9 January 2027, at 623ce19

One small bug was found. In the cases below, a hearing is in March 2027, 10:00–15:00, is chaired in English and needs isiZulu, and Anna and Ben work English ⇄ isiZulu and are booked for it, unless a case says otherwise.

### What was tried

- **The built page in Chromium, with real keys and clicks:** years of two and five digits, a trip of "2,5" hours, leave until 9999, double clicks, Ctrl+Z and Back with a form open, Undo and Put back with a second tab, full storage, odd file names, and opening a file over a tour and undoing that. No saved work was lost without a message.
- **The notice and the sheets:** towns with several hearings and differing languages, hearings at the same hour, all fifteen languages, and printing while a message shows.
- **Filling,** on over 46,000 random tours of up to nine hearings and 23 people. It never failed, made a needless booking, proposed more on a second go, or missed one or two people who could have added a language at no cost. Larger tours were only timed.

### Bug: a pasted no-break space splits a town in two

- **Input.** Cape Town is on the 1st and Durban on the 8th. Add a hearing on the 9th, and paste `Cape Town` into **Town** with a no-break space (U+00A0) between the words, as text from Word or a web page often has. Book Anna and Ben.
- **Right answer.** It's Cape Town, since nobody can see a difference, and the ticket gives each town one entry. With an ordinary space, the notice has one Cape Town entry with both dates. It also leaves isiZulu off the 9th, since the trip from Durban takes 20 h and there are 10.
- **What it did.** The form suggested Cape Town, and said neither that another hearing is there nor that the town isn't on the map. Once saved, the notice had two entries headed "Cape Town", with Durban between them. Anna and Ben were counted on the 9th, and isiZulu was advertised there. The only sign was a warning that the trip from Durban hasn't been checked, since "one of the towns isn't on the map".

### For the owner to decide

Each of these was seen, and could hurt a user. README.md allows the first five.

1. **Filling can freeze the page for a minute or more, and again at each untick.** It can't be stopped, and nothing can be unticked until it has run once. Take 27 empty hearings, one a day, that each need all eleven other official languages, and 60 interpreters who each work two pairs. That took 50 s, and 50 s more to untick one hearing. With a more mixed roster it took 94 s. README.md's longest figure is 18 s.
2. **Filling can win one language where it could win two.** With Anna alone and no bookings, Cape Town is on the 1st, and Durban is on the 2nd at 09:00–12:00 and 17:00–20:00. It gives her to Cape Town, and says "Too few people are free" at both Durban hearings, though she could do both.
3. **An untimed trip is enough to advertise a language.** Cape Town is at 09:00–12:00, and Nelspruit is at 14:00–17:00 on the same day. The map knows Nelspruit only as Mbombela, so the notice offers isiZulu at both. There's a warning beside it, but Copy and Print don't ask.
4. **Two towns with one name now share an entry.** Middelburg on the 1st and the other Middelburg on the 2nd, each at "Town Hall", read as one place with two dates. Both are ready, with no travel counted. Only the form hints at it.
5. **An advertised language may not reach another.** With no relays, Anna working English ⇄ isiZulu and Ben English ⇄ isiXhosa, the notice offers both, though neither reaches the other. The brief allows this, and only the coordinator is told.
6. **A language that's typed but not picked is dropped.** Edit a hearing, type "isiXhosa" in its languages, press Tab, and save. It's saved without isiXhosa and with no message. It's then ready, and "Every language that a town needs is on the notice."
7. **Two hearings in a town on one day look alike in the list of sheets.** City Hall at 10:00 and Library at 17:00 are both "Durban, Mon 1 March 2027", so it's easy to pick the wrong one.
8. **A first entry that's longer than a page leaves the title alone on page 1.** That was with 30 hearings in Durban, printed to an A4 PDF.
9. **The form respells a town that's on the map.** "durban" is saved as "Durban", so the ticket's case 3 only shows "durban" for a tour that came from a file.

## 9 January 2027, a second review, at ccce1ac

One bug was found, in the booking list. The code hasn't changed since the review above, so its findings stand. The cases have the same defaults, with one relay allowed. People are on the roster in the order given.

### What was tried

- **The booking list,** whose badges were compared with what each booking then did, on 1.2 million random hearings of up to eight people. Freeing everyone who has "nothing to interpret" never cost a language, a path or relief there. The cases below were then repeated on the released page in Chromium.
- **The search's time,** on 21,000 random teams of up to 30 people, with up to twelve languages and two relays. The slowest was drawn in 0.15 s.
- **Printed sheets, looked at as A4 pages:** the example in dark mode, a hearing of twelve languages with long names, and a personal sheet.
- **Saved work:** Undo in a tab that came back from the browser's history or was frozen while the tour changed, blocked storage, and files that were cut short, empty, doubled, from before days away, or had a byte order mark. Nothing was lost without a message.
- **Other things that held:** dragging languages, editing a hearing without losing their order, removing a line from the middle of a form, the roster's second page, other time zones, and going offline with the page open.

### Bug: the booking list promises relief, or a shorter relay, that the booking doesn't give

The right answer in each case is no such badge. README.md says that the list shows what each person would mend, and that a relief partner can give the same output. The hearing's own checks were right afterwards.

1. **"Relieves", for a booking that breaks paths.** The hearing allows two relays, and needs isiXhosa, isiZulu, Sesotho and SASL, in that order. Anna (Sesotho ⇄ isiZulu), Ben (English ⇄ SASL) and Cleo (English ⇄ Sesotho, English ⇄ siSwati) are booked. Dumi works siSwati → isiXhosa.
   - Dumi's only badge was a green "Relieves Anna", though he can't give either of her outputs.
   - Once he was booked, Anna still had no relief partner. SASL no longer reached isiZulu or Sesotho, which are both advertised. The paths fell from 12 to 11, and the problems rose from 2 to 5.
2. **"Relieves", for someone who's nobody's partner.** The hearing needs Sesotho. Anna (Sesotho ⇄ isiXhosa, Sesotho ⇄ isiZulu) and Ben (English ⇄ isiXhosa) are booked. Cleo works English ⇄ isiZulu, and Dumi works English ⇄ isiXhosa.
   - Both had just "Relieves Ben", and Cleo was listed first. Only Dumi can take turns with Ben, so he should be first.
   - Booking Dumi left one warning. Booking Cleo left two, since she worked alone in Ben's place, and he had nothing to interpret.
   - If Anna's second pair is only Sesotho → isiZulu, Cleo still "Relieves Ben". Ben then keeps his warning, and there are three.
3. **"Shortens 1 long relay", for one that's broken instead.** The hearing allows two relays, and needs Sesotho, SASL, isiXhosa and siSwati. Anna (isiZulu ⇄ isiXhosa), Ben (siSwati ⇄ SASL, isiXhosa ⇄ SASL) and Cleo (isiZulu ⇄ Sesotho) are booked. Dumi (English ⇄ siSwati) had that badge. Once he was booked, Sesotho to SASL was still a long relay, and SASL to Sesotho had gone from "Long relay" to "No one free".

A "Relieves" after which nobody on the team had a partner came up in about one random hearing in 250. Cases like 1 and 3 came up only a few times in all.

### For the owner to decide

Each of these was seen. README.md's rules allow the first four.

1. **A language that's left off the notice can take an interpreter from one that's on it.** The hearing needs Sesotho, isiXhosa and isiZulu. Anna works English ⇄ isiZulu, and Ben works English ⇄ isiXhosa and English → Sesotho. While isiZulu is spoken, Ben's sheet sends him to Sesotho, which wasn't advertised, so those who were invited in isiXhosa hear nothing. The coordinator is told that isiZulu doesn't reach isiXhosa.
2. **Relief can turn a direct path into a relay, and leave more people alone.** The hearing needs isiXhosa, with Anna (English ⇄ isiXhosa) and Ben (isiZulu ⇄ isiXhosa). Book Cleo (English ⇄ isiZulu), who "Relieves Anna". Both paths become relays, and Ben and Cleo each get a warning in place of Anna's one.
3. **A flight can be split over the night.** Cape Town ends at 19:00, Durban starts at 08:00 the next day, and the trip is entered as 4 h. Both are ready, on two hours in the evening and two in the morning.
4. **A road's estimate goes straight across Lesotho.** Matatiele to Phuthaditjhaba is "About 3 h 15 min by road", so hearings there at 09:00–12:00 and 16:30–19:00 on one day are both ready. The real road goes round the mountains. Its time couldn't be looked up here.
5. **"Keep the roster of interpreters" also keeps the travel times,** which neither the dialog nor README.md says. A flight of 2 h from Cape Town to Durban on the last tour makes those towns ready on consecutive days of the next. The only sign is "2 h as entered".
6. **The booking list doesn't say that a booking adds an untimed trip.** Stellenbosch has no team on the 1st, and Cape Town is ready on the 2nd. Anna has only green badges at Stellenbosch, and booking her there gives Cape Town a warning.
7. **A personal sheet can give the wrong trip for a missed hearing.** With Cape Town at 10:00–15:00 and Stellenbosch at 17:00–19:00 on the 1st, 45 minutes apart, Anna's sheet for Durban on the 2nd says "After Stellenbosch: Travel time unknown", and then that she can't get there in time. It's the trip from Cape Town that rules her out.
8. **A printed sheet's later pages don't say whose it is,** or which hearing it's for if it's a team's. A cue can also be cut between pages: on a sheet of twelve languages, page 2 began with half a name and "or Xitsonga".
