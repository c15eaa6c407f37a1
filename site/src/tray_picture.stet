// The picture that stands for a tray on the menu.
import icons { Icon }
import ../../src/train { Picture }

pub view TrayPicture(picture: Picture) {
  <span class="tray-picture">
    match picture {
      :pastry => <Icon name={icons.croissant}/>
      :eggs => <Icon name={icons.egg_fried}/>
      :bowl => <Icon name={icons.soup}/>
      :sandwich => <Icon name={icons.sandwich}/>
      :fruit => <Icon name={icons.apple}/>
      :coffee => <Icon name={icons.coffee}/>
    }
  </span>
}
