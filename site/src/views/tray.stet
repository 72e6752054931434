// The decorations that can be added.
import icons { Icon }
import unicode
import ../decorating
import ../rules/decoration { Kind }
import ./toppings { ToppingIcon }

pub view Tray() {
  <div class="tray" role="group" aria-label="Add a decoration">
    for kind in Kind.all {
      <button
        class="plain"
        aria-label="Add a {unicode.lower(kind.label)}"
        on.click={decorating.add_topping(kind)}
      >
        <ToppingIcon kind={kind} color={kind.color}/>
        {kind.label}
      </button>
    }
    <button class="plain" aria-label="Add a message" on.click={decorating.add_message()}>
      <Icon name={icons.signature}/>
      "Message"
    </button>
  </div>
}
