// The tour that a first visit opens with. Its people are made up, and it has a few things to mend.
import time
import ./rules/hearing { Hearing, on_the_hour }
import ./rules/interpreter { Direction }
import ./rules/language { Language }
import ./rules/tour { Tour }

pub const name = "Water Services Bill hearings"

pub fn tour() -> Tour {
  var plan = Tour(name)

  rendani = plan.add_interpreter("Rendani Mudau", both(:english, :venda))
  takalani = plan.add_interpreter("Takalani Netshifhefhe", both(:english, :venda))
  tinyiko = plan.add_interpreter("Tinyiko Baloyi", both(:english, :tsonga))
  nyiko = plan.add_interpreter("Nyiko Maluleke", both(:english, :tsonga) + both(:tsonga, :sepedi))
  lerato = plan.add_interpreter("Lerato Mokoena", both(:english, :sign))
  jacques = plan.add_interpreter("Jacques Fortuin", both(:english, :sign))
  mpho = plan.add_interpreter("Mpho Mashaba", both(:english, :sepedi) + both(:english, :setswana))
  neo = plan.add_interpreter("Neo Molefe", both(:english, :setswana) + both(:english, :sepedi))
  annelie = plan.add_interpreter("Annelie van Wyk", both(:english, :afrikaans))
  ridwaan = plan.add_interpreter("Ridwaan Isaacs", both(:english, :afrikaans))
  thandiwe = plan.add_interpreter("Thandiwe Dlamini", both(:english, :zulu))
  sipho = plan.add_interpreter("Sipho Ndlovu", both(:english, :zulu) + one_way(:xhosa, :english))
  nomcebo = plan.add_interpreter("Nomcebo Mkhonta", both(:zulu, :swati))
  lindiwe = plan.add_interpreter("Lindiwe Gcaba", both(:english, :xhosa))
  ayanda = plan.add_interpreter("Ayanda Jali", both(:english, :xhosa) + both(:english, :zulu))
  palesa = plan.add_interpreter("Palesa Mofokeng", one_way(:sesotho, :english))
  plan.add_interpreter("Teboho Moloi", both(:english, :sesotho))
  plan.add_interpreter("Bongani Shongwe", both(:english, :swati))
  plan.add_interpreter("Zanele Khoza", both(:english, :sign))
  plan.add_interpreter("Farah Adams", both(:english, :sign) + both(:afrikaans, :sign))

  var team: List<Int> = [rendani, takalani, tinyiko, nyiko, lerato, jacques]
  plan.add_hearing(sitting(1, "Thohoyandou", "Town Hall", [:venda, :tsonga, :sign], team))

  team = [mpho, neo, tinyiko, nyiko, annelie, lerato, jacques]
  plan.add_hearing(sitting(2, "Polokwane", "Library", [:sepedi, :tsonga, :afrikaans, :sign], team))

  team = [nomcebo, thandiwe, sipho, tinyiko, nyiko, lerato, jacques]
  mbombela = sitting(4, "Mbombela", "Civic Centre", [:swati, :zulu, :tsonga, :sign], team)
  plan.add_hearing(Hearing { ..mbombela, relays: 2 })

  team = [lindiwe, ayanda, palesa, lerato, jacques]
  plan.add_hearing(sitting(8, "Mthatha", "Town Hall", [:xhosa, :sesotho, :sign], team))

  team = [annelie, ridwaan, mpho, neo, lerato]
  plan.add_hearing(sitting(9, "Upington", "Community Hall", [:afrikaans, :setswana, :sign], team))

  team = [lindiwe, ayanda, annelie, ridwaan, lerato, jacques]
  plan.add_hearing(sitting(12, "Khayelitsha", "Thusong Centre", [:xhosa, :afrikaans, :sign], team))

  plan
}

fn one_way(from: Language, to: Language) -> List<Direction> { [Direction { from, to }] }

fn both(a: Language, b: Language) -> List<Direction> { one_way(a, b) + one_way(b, a) }

fn sitting(day: time.Day, town: Str, venue: Str, needs: [Language], team: [Int]) -> Hearing {
  date = time.Date { year: 2027, month: 3, day }
  Hearing { id: 0, town, venue, date, starts: on_the_hour(10), ends: on_the_hour(15), needs, team }
}
