// The tour that's open, which is saved in the browser.
import storage
import ./example
import ./rules/review { review_all }

live store = storage.slot("tour", example.tour())

pub live tour = @store.value
pub live reviews = review_all(@tour)
