// How a person is shown.
import avatar { Avatar }

pub view PersonLabel(name: Str, detail: Str = "") {
  <span class="person">
    <Avatar name={name}/>
    <span>
      <b>{name}</b>
      if not detail.is_blank() { <small class="muted">{detail}</small> }
    </span>
  </span>
}
