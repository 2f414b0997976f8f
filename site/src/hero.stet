// The one weight that a screen is about, in large figures beside the pile.
import ../../share/kilograms { Kg }
import ./words

pub view Hero(label: Str, weight: Kg, children: view(), ...div) {
  <div class="hero" ...>
    <div>
      <h1>{label}</h1>
      <p class="hero-weight">{words.figure(weight)} <small>" kg"</small></p>
      children()
    </div>
    <img src="/pile.svg" alt=""/>
  </div>
}
