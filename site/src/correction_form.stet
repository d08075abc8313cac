// The dialog that corrects a car's record.
import editing { Draft }
import ../../src/corrections { CarDetails }
import ../../src/customers { ListedCustomer }
import ../../src/yard { YardCar }
import ./arrival_form { KindOptions }
import ./customers_screen { CustomerOptions }
import ./layout { Field, FormButtons, FormDialog }

pub view CorrectionForm(track_id: Str, car: YardCar, companies: [ListedCustomer], on.close) {
  var draft = Draft.of(CarDetails { mark: car.mark, kind: car.kind, customer_id: car.customer_id })

  <FormDialog title="Correcting {car.mark}" on.close={on.close()}>
    <form
      edits={edit @draft}
      key={car.mark}
      on.submit={
        await Server.corrections.correct(track_id, car.mark, form)
        await on.close()
      }
    >
      <Field label="Its mark" value={edit @draft.mark} required autofocus/>
      <label>"Its type" <select value={edit @draft.kind}><KindOptions/></select></label>
      <label>
        "Its customer"
        <select value={edit @draft.customer_id} required>
          <CustomerOptions listed={companies} blank="Choose a customer"/>
        </select>
      </label>
      <FormButtons save="Save" on.cancel={on.close()}/>
    </form>
  </FormDialog>
}
