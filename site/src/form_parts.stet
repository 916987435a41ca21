// The fields that several forms share.
import editing { Draft }
import ../../share/weekdays { Weekday, Weekdays }

// An input and its label. If what's typed is refused, Stet puts the reason after the label, inside
// the div.
pub view Field(label: Str, ...input) {<div><label>{label} <input .../></label></div>}

pub view WeekdayPicker(label: Str, edit chosen: Draft<Weekdays>) {
  <fieldset class="weekday-picker">
    <legend>{label}</legend>
    for weekday in Weekday.all {
      <label>
        <input type="checkbox" value={weekday} checked={edit @chosen}/>
        {weekday.short_name}
      </label>
    }
  </fieldset>
}
