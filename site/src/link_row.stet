// The card that a survey or an invitation gets in a list. All of it is a link.
import icons { Icon }

// Each fact is a span.
pub view LinkRow(href: Href, title: Str, facts: view(), badge: view()) {
  <li class="card survey-row">
    <div>
      <h3><a href={href}>{title}</a></h3>
      <p class="muted facts">facts()</p>
    </div>
    badge()
    <Icon name={icons.chevron_right}/>
  </li>
}
