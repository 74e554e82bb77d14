import icons { Drawing, Icon }
import widgets/shortcuts
import ./keys

pub view Guide() {
  <section class="guide" aria-label="How to play">
    <Rule icon={icons.dices} title="Roll three, keep one">
      "You hop as far as the die you keep, plus your spring. The small dice under the fence show "
      "where each number lands."
    </Rule>
    <Rule icon={icons.redo} title="It becomes your spring">
      "The die you keep is added to your next hop, so look at where it will throw you. Hop as "
      "often as you dare."
    </Rule>
    <Rule icon={icons.droplets} title="Mind the ditches">
      "A ditch ends your turn and sends you back to your last rest. The risk is the chance that "
      "all three dice lead to one."
    </Rule>
    <Rule icon={icons.flag_triangle_right} title="Know when to rest">
      "After any hop, you can rest instead of rolling. That saves your place, loses your spring "
      "and passes the dice."
    </Rule>
  </section>
  <shortcuts.Sheet class="keys" commands={keys.commands}/>
}

view Rule(icon: Drawing, title: Str, children: view()) {
  <div>
    <h2><Icon name={icon}/>{title}</h2>
    <p>children()</p>
  </div>
}
