# Hearing Interpreter Teams

A staffing page for a tour of public hearings in South Africa. It checks that every speaker can be understood by everyone, directly or by relay, and tells the coordinator which languages she can honestly advertise. It runs in the browser with no server, and is written in Stet. Stet's pages are experimental, and this one has only been tried in Chromium.

    stet run --watch    # serves it at http://127.0.0.1:8080, and needs Node 22.15 or later
    stet test
    stet prove
    stet release        # writes site/dist, for a host that answers every address with index.html

## Using it

It opens on an example that has a few things to mend. **File** starts a tour of your own.

1. On **Tour**, add a hearing for each town, with the chair's language and the town's. The trips between them are checked as you go.
2. On **Interpreters**, list each person, the directions that they work in, and any days away.
3. Back on **Tour**, **Fill the teams** proposes bookings for every hearing. Untick any that should get nobody, and then **Book them**, which is one change to undo.
4. Open a hearing to see who can follow whom. Pick a square to trace that path through the people who carry it. **Book an interpreter** ranks the roster by what each person would mend, and says what it would cost elsewhere. **Getting here** has the trips that its team makes, and their times can be set there.
5. Print the **Team sheets**, by hearing or by interpreter, and print or copy the **Notice**.

The tour is kept in this browser, and can be saved to a file. The last 100 changes can be undone, until the page is reloaded or another tab changes the tour. A form won't save over a hearing or an interpreter that another tab has changed since it opened.

## Its rules

From the brief:

- Interpreting in one direction never implies the reverse.
- A language is advertised only if it can be carried both to and from the chair's language within the allowed relays.
- No interpreter is counted for two outputs at the same moment.

From the owner's answers, these must always hold:

- No hearing is called ready while anyone counted there has made a trip of unknown length, to it or earlier on the tour.
- Whoever is counted at two hearings in a row, at different named venues, has at least an hour between them.
- The latest saved tour that couldn't be read can be downloaded until the coordinator discards it.
- Filling the teams costs nothing. Every old booking is counted or not as before, every new one is counted, and every language that was advertised still is.
- What's booked is exactly what the proposal showed.
- Nobody is counted at a hearing, or expected to travel, on a day when they're away.
- Every hearing is on the notice exactly once, with its own venue, date and hours, and with every language that it advertises.
- The screen, the printed notice and the copied text say the same.
- No advertised language goes unserved so that one that's off the notice can be served.
- Whatever a green badge in the booking list promises is true once that person is booked.
- The kind of space in a name never changes who's counted or what's advertised.

In detail:

- **An untimed trip still counts, but its warning follows the people.** Once someone has come to a hearing by a trip of unknown length, every later hearing at which they're counted warns of that earlier trip, until it's timed. The warning has a button to time it, and is beside the notice too, but never on the printed notice. A trip to a hearing at which the person isn't counted wasn't made, and passes nothing on.
- **A hearing warns of one earlier trip at most,** and of none if it already warns of an unchecked trip to itself. It names the trip that arrives at the earliest hearing, and of those, the one that leaves the earliest. The page takes a trip to leave when its hearing ends, and settles ties by the order of the tour's list.
- **One name is one town.** The page can't tell two Middelburgs apart, unless a province is added to one's name. A hearing's form says so when another hearing is in its town, and still saves.
- **Any run of spaces is one ordinary space** in a town or venue, whether it's typed, pasted, already saved or from a file. That includes no-break and zero-width spaces, and the notice writes them as ordinary ones. The form for an interpreter compares names in the same way.
  - If a saved tour has times for one trip under two spellings, the older one is used, until that trip is timed again.
- **Another venue takes an hour.** If two hearings in one town name different venues, the later must start at least 60 minutes after the earlier ends, at any time of day. With less, someone who's booked for both is counted only at the earlier, even if they have a hearing with no venue in between. Venues are compared as towns are, and the same venue, or a blank one, needs no time. The drive across town isn't checked.
- **A saved tour that can't be read** has a message on every screen, through changes and reloads, which is never printed. **Download it** gives the saved text, exactly. **Discard it** asks first, ends the message for good, and leaves the open tour alone. If there are several, the latest is offered, and discarding it erases them all.
- **Days away** are periods with a first and a last day, both included. Someone who's booked on such a day isn't counted, which is a problem, and that booking doesn't keep them from another. Nor is such a day travelling time for them, and a problem says so if that's what rules out a trip.
- **Fill the teams** only adds bookings, of people who are free, which means that booking them costs nothing. An untimed trip doesn't affect the choice. It aims first to advertise languages, then to carry the other paths, then to avoid long relays, and last to give relief.
  - It books people who only help together, such as the halves of a relay.
  - Someone who could put a language on one notice isn't spent elsewhere on a lesser aim, or on a job that another free person could do.
  - No new booking is needless, and nobody who's free and would help is left out, so filling again at once proposes nothing.
  - Where hearings tie for a person, the first on the tour wins. Where people tie, it prefers someone with another booking, and then goes by name.
  - For each language that stays off a ticked hearing's notice, it says that the roster can't carry it, if even the whole roster couldn't advertise it as that hearing's only need. Otherwise it says that too few people are free.
  - If the tour has changed since the proposal was made, nothing is booked.
- **The notice has one entry for each town,** which stands where the town's first hearing does, and is spelt as that hearing spells it. Towns are compared as they are for trips.
  - If the town has several hearings, each has a line with its venue, date and hours, the earliest first. The languages follow them, in the first hearing's order.
  - In **Before you publish**, a hearing whose town has another is headed by its town, date and hours.
- **A new tour keeps only what's ticked.** One box keeps the people on the roster, with their directions and days away. The other keeps the travel times that were entered, and always starts unticked.
- **A hearing's form doesn't save over a language that's typed but not picked.** It stays open, and asks for the text to be picked from the list or cleared. Spaces alone aren't text.
- **The booking list's badges** set its order, and someone with no green one mends nothing here.
  - "Relieves" is for someone who works alone while some language has the floor, and would then have a partner while it does. Losing the job isn't relief.
  - "Shortens" counts the long relays that would still be carried, by fewer interpreters.
  - "Opens" is how many more paths would be carried, after taking off any that would break.
- **The booking list names the venue** that someone would miss, or can't get here from, if it's another in the same town.

Where the brief is silent, the page decides as follows.

- **A moment** is while one language has the floor. So one person can work English → isiZulu and isiZulu → English, but can't give both isiZulu and isiXhosa while the chair speaks, or be both halves of a relay.
- **Relays.** Each hearing allows none, one (the default) or two. Three interpreters in a row is a long relay, which is flagged even where it's allowed. A relay may pass through a language that the town didn't ask for.
- **A relief partner** can give the same output, and has no other job at that moment. Working alone is a warning, and doesn't stop a language from being advertised. Where partners follow different sources, the longer path counts.
- **When there aren't enough people,** the town's languages are served in the hearing's order. While the chair speaks, languages that can answer go ahead of those that can't. While a member of the public speaks, the chair comes first, then the advertised languages, and then the others, which get whoever is left. After that the page avoids long relays, then finds relief, and last avoids any relay.
- **Someone who's booked for two hearings** that overlap, or are too far apart, is counted only at the earlier. Each booking is checked against the last hearing that they attend before it. If that trip's length is unknown, it's also checked against the last one from which the length is known.
- **Travel** is between 05:00 and 21:00, and ends an hour before the hearing. None is counted within a town. A road is guessed to be a quarter longer than the straight line, at 80 km/h, unless a time has been entered. The towns' positions are approximate. A trip to a town that isn't on the map is a warning until it's timed, and those who make it are still counted, unless that second check rules them out.
- **A trip's time** on **Tour** and under **Getting here** is for someone with no days away. A personal sheet has that person's own. A day away between two hearings in one town costs nothing.
- **Filling doesn't always find the best plan for the whole tour.** It sees to one aim at a time, in the tour's order, and then moves people between hearings while that does better.
  - For an aim other than a language, it moves one person at a time. It won't take someone from one hearing in order to gain at two others.
  - It can miss a group that would only rearrange a relay, so that fewer work alone but some still do.
  - Between plans that advertise as many languages at a hearing, it prefers the more pressing ones. Relief is measured by the jobs that are done alone, for each language that can have the floor.
  - Two hearings tie for a person if they'd gain as many languages, or at a lesser aim, if as many paths or long relays would be mended. For relief they always tie.
  - "Another booking" may be one in the same proposal.
  - Nobody is booked where they aren't needed just because entered times make that the quicker way to another hearing. If taking such a booking out would cost a language that was advertised, or only bring it back, it stays.
  - The page waits while it works. Twenty empty hearings of four languages, with 60 interpreters who mostly work through English, took 0.5 to 4.5 seconds in Chromium. Ten hearings of eleven languages took 13 seconds, and a roster that seldom works through English took up to 18.
- **A town's hearings may not all offer the same languages.** One sentence for them all would then promise too much at one, or too little at another. So hearings in a row share a sentence only if they advertise just the same languages, and each sentence is for the lines between it and the one before.
  - The dates stay in order, so a sentence is printed again if a hearing with other languages comes in between.
  - Languages that the town's first hearing doesn't list come after those that it does.
- **A heading in Before you publish** spells the town as its own hearing does, and has no venue. So two hearings in one town with the same date and hours are headed alike, though each opens its own.
- **A hearing that lists only the chair's language** gets a warning, since the town's may have been forgotten.
- **The languages** are the twelve official ones, with Khoekhoegowab, chiShona and Portuguese. Another is a row in site/src/rules/language.stet, and a colour in site/style.css.

## What's proved

These hold for every tour. They're about the answers that the page works out, and how a screen shows those is only tested. site/src/rules/promises.stet has the main claims, and the rest are beside their code.

Throughout, two names are the same town or venue if they differ only in capitals once their spaces have been tidied. A trip's length is known if it's within one town, if a time was entered, or if both towns are on the map. Tidying the spaces, finding a town on the map and estimating a road are only tested.

**Advertising**

- A language is advertised only if it's carried both to and from the chair's, within the allowed relays, by people who are counted at that hearing and work in those directions. The chair reaches all of those languages at once, with nobody giving two outputs. This is checked on every call, and it's the check that's proved.
- Each of the town's languages is either advertised or listed as withheld, and no other is advertised but the chair's. That none is withheld needlessly is only tested.

**The notice's entries**

- Each town that has a hearing has exactly one entry. It holds just that town's hearings, once each and in the tour's order, and is spelt as the first of them is.
- The languages that go with a hearing are exactly those that it advertises. So whichever date someone picks, each of them can be carried to and from that hearing's chair.
- Putting an entry into words is only tested. So are the order of the towns and of the languages, and that hearings share a sentence whenever they can.

**Who's counted**

- Only people who are on the roster and booked for a hearing are counted there, and nobody is counted at two hearings that overlap.
- Nobody is counted at a hearing on one of their days away.
- Everyone has time, outside their days away, to get from each hearing at which they're counted to their next. If that trip's length is unknown, a single minute is enough, but they must then also have time to come from their last hearing from which the length is known.
- Whoever is counted at two different named venues has at least an hour between them, if those hearings are in a row or in one town.
- Someone who's booked is only left out if they're away that day, or can't get there from an earlier hearing at which they're counted.

**Travel**

- The time that there is for a trip is exactly the minutes between 05:00 and 21:00, from the end of one hearing until an hour before the next, apart from those on that person's days away.
- Between hearings that don't overlap, a trip of known length is in time if it fits in those minutes, and is ruled out if it doesn't. Within a town, it's ruled out just when the venue changes with less than an hour between. Only a trip of unknown length is left unchecked.
- A time that was entered is used for its own two towns, in both directions, and for no others.

**Flags**

- A hearing has a problem if any path between its languages is broken, or if someone who's booked is away or can't get there. It isn't called ready if any of its languages is reached by a long relay, or if anyone works without relief. That each flag is deserved, and names the right languages and people, is only tested.
- No hearing is called ready while anyone counted there has made a trip of unknown length, to it or earlier on the tour. Which trip its warning names, and that it has no needless one, are only tested.

**The booking list**

- Once someone is booked, each language that they were said to let you advertise is advertised, and the paths carried have risen by the number that they were said to open.
- "Shortens" counts exactly the long relays that are then still carried, and no longer long. "Relieves" names exactly those who worked alone while some language had the floor, and then have a partner while it does.
- Who's on the list and in what order, counting the paths, "Mends nothing here" and the badges about what a booking would cost are only tested.

**Proposals**

- A proposal only adds people to teams, and costs nothing: every old booking is counted or not as before, every new one is counted, and every language that was advertised still is. This is checked on every call, and it's the check that's proved. Whom it chooses, and that an unticked hearing gets nobody, are only tested.
- A proposal lists each hearing as it will be once it's booked, with just the people who'd be new there. Booking it makes exactly that tour, or changes nothing if the tour isn't the one that it was made for.

**Changes**

- Adding, replacing or removing an interpreter or a hearing, booking someone, taking them off and timing a trip each leave the rest of the roster, the hearings and the times alone. Someone new is on no team, and nor is someone who's removed. That a form saves what was typed is only tested.
- An edit to a hearing or an interpreter is saved if they haven't changed since the form opened, and otherwise changes nothing. For a hearing, which details are compared and saved, and that it keeps its team and relays, are only tested.
- A new tour has no hearings. It has the last one's roster just if that was asked for, and its travel times just if those were. Which box asks for which is only tested.
- No two interpreters share an id, and nor do two hearings.
- **Discard it** erases nothing until a question has been answered with a yes. That nothing else loses a tour that can't be read is only tested.

## What's checked as it runs

- At any moment, nobody has two jobs, whether working or as relief, and everyone works in a listed direction, following the floor or an output that's really being given. The search for who does what isn't proved itself. Its answer goes through a proved check on every call, and one that failed it would be an error, and never shown.
- That filling costs nothing is checked on every call. Bookings that failed the check would be an error, and never offered.
- A file or a saved tour is refused if it repeats an id, allows more than two relays, has a hearing that doesn't end after it starts, or has a period away that ends before it starts.

## What's only tested

- That the search finds the best use of a team, in the order given above, so that no language is held back needlessly. One moment is compared with trying every assignment on random teams of six, and a whole hearing on teams of up to five. On teams of up to 14, other languages are tested never to keep a speaker from the chair, or the most pressing language off the notice, and the advertised languages are tested to be served as if no other were listening.
- Whom filling chooses. On random tours of four hearings and up to seven people, every single booking, release, swap and move is tried against the rules above. Every group is tried on tours of one hearing. The languages gained, the reasons for those that stay off, and when a problem blames days away are tested by example. The time that it takes was only measured by hand.
- The flags about paths, people and earlier trips, which are compared with a plain model on random teams and tours. The warnings about an unchecked trip to the hearing itself and about a hearing with no languages of its own are tested by example.
- That the kind of space in a name changes nothing. Random tours are respelt with each of Unicode's spaces, and their map, teams, number of flags and notice are compared.
- That a hearing's form saves just the languages that it shows, or says which text it can't, after random typing and picking.
- The wording, the ranking of whom to book and the team sheets.
- The notice's text, which is compared with a plain model on random tours of up to eight hearings. That the screen, the printed notice and the copied text agree, and the headings in **Before you publish**, are tested by example.
- Everything that the page draws, saves and undoes. The languages that each screen offers are compared with trying every assignment, on eight random tours. Every job is read back from the team sheets, on teams with up to all of the languages. The page tests also use two tabs at once, damaged files, a phone's screen, random clicks, and a month of hearings.
- That the latest saved tour that couldn't be read can be downloaded until it's discarded. That's tried with several in turn, two tabs, full storage, and the copies that older versions of the page kept.
- That the printed notice has none of the coordinator's cautions, and that the sheets are printed whole. Where the pages break was only checked by hand.

## The code

| In site/src/ | |
|-|-|
| rules/ | The rules, with no page in them. Start with routing.stet, then search.stet, coverage.stet, staffing.stet and promises.stet. For filling, read proposal.stet, filling.stet and recruiter.stet |
| drawing/ | The layout of the map and of the relay diagram |
| views/ | The screens and dialogs, each beside its styles and tests |
| plan.stet | The tour that's open, with saving and undo |
| unread.stet | The saved tours that couldn't be read |

The page uses Stet's look, data_table, sortable, undo, uploads, icons, avatar, dialog, toasts, tabs, menus, tooltips, shortcuts and combobox. It leaves data_table out of the grid of paths, which is a square of buttons with headers down both sides, and has no records to sort or filter. Nor is the proposal a table, since each hearing has a few sentences and a list, in the tour's order. It leaves zoomable out of the map, which closes in on the tour by itself.
