// A quote's total, and the button that sends it as a request.
import calls { Seen }
import locale
import router
import widgets/dialog
import ../../share/quotes { Order, Quote }
import ../../src/requests { Note }
import ./layout { Field, dollars }

// The caller keeps the note, since this form goes whenever the order has no quote.
pub view SendForm(customer_id: Str, order: Order, quote: Quote, edit note: Text) {
  fn send(note: Note) {
    (asked, agreed) = (copy order, copy quote)
    marks = locale.list(agreed.cars.map(car => copy car.mark))
    detail = "You'll pay less if fewer cars turn out to be in the way, and never more."
    if await dialog.confirm(
      "Fetch {marks} for {dollars(agreed.fee())}?",
      detail: detail,
      accept: "Send request",
    ) {
      // allow(unchecked-edit): this is the quote that the question named, even if it has changed since.
      _ = await Server.requests.place(customer_id, asked, Seen.of(agreed), note)
      router.push("/customers/{customer_id}/requests")
    }
  }

  <form on.submit={await send(form)}>
    <p class="total" role="status">
      <span>
        if quote.moved == 0 {
          "Nothing is in the way"
        } else {
          "{quote.moved.with_noun("car", "cars")} moved × {dollars(quote.rate)}"
        }
      </span>
      <strong>{dollars(quote.fee())}</strong>
    </p>
    <Field
      label="Note for the yardmaster"
      name="note"
      value={edit @note}
      placeholder="Optional"
      autocomplete="off"
    />
    <button class="primary">"Request {quote.cars.size.with_noun("car", "cars")}"</button>
  </form>
}
