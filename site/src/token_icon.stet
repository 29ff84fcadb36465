import icons { Icon }
import ./detours { Token }

pub view TokenIcon(token: Token) {
  match token {
    :water => <Icon name={icons.glass_water}/>
    :story => <Icon name={icons.book_open}/>
    :bear => <Icon name={icons.paw_print}/>
  }
}
