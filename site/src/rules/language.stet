// The languages that a hearing can use: South Africa's twelve official ones, and three more that
// its communities ask for.

pub table Language | label: Str                    | short: Str {
  english          | "English"                     | "English"
  afrikaans        | "Afrikaans"                   | "Afrikaans"
  ndebele          | "isiNdebele"                  | "isiNdebele"
  xhosa            | "isiXhosa"                    | "isiXhosa"
  zulu             | "isiZulu"                     | "isiZulu"
  sepedi           | "Sepedi"                      | "Sepedi"
  sesotho          | "Sesotho"                     | "Sesotho"
  setswana         | "Setswana"                    | "Setswana"
  swati            | "siSwati"                     | "siSwati"
  venda            | "Tshivenda"                   | "Tshivenda"
  tsonga           | "Xitsonga"                    | "Xitsonga"
  sign             | "South African Sign Language" | "SASL"
  nama             | "Khoekhoegowab (Nama)"        | "Nama"
  shona            | "chiShona"                    | "chiShona"
  portuguese       | "Portuguese"                  | "Portuguese"
}
