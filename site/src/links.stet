// The links in the top bar, for each kind of person.
import icons { Icon }
import router
import ../../src/work

pub view YardmasterLinks() {
  live section = router.segments().first() else ""
  live open_count = Server.work.open_count()

  <NavLink
    href="/yard"
    icon={icons.train_track}
    label="Yard"
    is_current={@section is "yard" | "tracks"}
  />
  <NavLink
    href="/work"
    icon={icons.clipboard_list}
    label="Requests"
    is_current={@section is "work" | "pulls"}
    count={@open_count else 0}
  />
  <NavLink
    href="/customers"
    icon={icons.building_2}
    label="Customers"
    is_current={@section is "customers" | "people"}
  />
  <NavLink href="/charges" icon={icons.receipt} label="Charges" is_current={@section == "charges"}/>
  <NavLink href="/log" icon={icons.history} label="Log" is_current={@section == "log"}/>
}

pub view CustomerLinks(id: Str) {
  live section = router.segments().last() else ""

  <NavLink
    href="/customers/{id}"
    icon={icons.train_track}
    label="Cars"
    is_current={@section == id}
  />
  <NavLink
    href="/customers/{id}/requests"
    icon={icons.clipboard_list}
    label="Requests"
    is_current={@section == "requests"}
  />
  <NavLink
    href="/customers/{id}/charges"
    icon={icons.receipt}
    label="Charges"
    is_current={@section == "charges"}
  />
  <NavLink
    href="/customers/{id}/log"
    icon={icons.history}
    label="Log"
    is_current={@section == "log"}
  />
}

view NavLink(href: Href, icon: icons.Drawing, label: Str, is_current: Bool, count: Int = 0) {
  <a href={href} aria-current={if is_current { "page" }}>
    <Icon name={icon}/>{label}
    if count > 0 { <span class="count">"{count}"</span> }
  </a>
}
