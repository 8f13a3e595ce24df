// The bar along the top of the page.
import icons { Icon }

pub view Masthead() {
  <header class="masthead">
    <h1><Icon name={icons.mailbox}/>"Holiday Mail Sort Scheme"</h1>
  </header>
}
