// The fields that describe a fair.
import editing { Draft }
import ../../share/values { Currency }
import ../../src/fairs { Details }
import ./layout { Field }
import ./words

pub view FairFields(edit fair: Draft<Details>) {
  <Field label="Name of the fair" value={edit @fair.name} required/>
  <Field label="Place" value={edit @fair.place} placeholder="The village green"/>
  <div class="pair">
    <Field
      label="Opens"
      hint={words.zone_hint()}
      type="datetime-local"
      value={edit @fair.opens}
      required
    />
    <label>
      "Currency"
      <select value={edit @fair.currency}>
        for currency in Currency.all { <option value={currency.name}>{currency.label}</option> }
      </select>
    </label>
  </div>
  <Field
    label="The most you're willing to lose by waiting (optional)"
    hint="The outlook then shows the last time to call within this limit."
    inputmode="decimal"
    value={edit @fair.loss_limit}
  />
}
