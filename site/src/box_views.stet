// A box as a picture and as a list. In both, `surprises` is none while they're still to be chosen.
// Once they're known, any space that's left over is flagged.
import icons { Icon }
import ../../share/allergens { listed }
import ../../share/wishes { Wishes, count_of }
import ./doughnut { FlavorPicture }

fn spaces_left(wishes: Wishes, surprises: List<Text>?) -> Int {
  wishes.size.spaces - wishes.must_haves.size - (surprises?.size else 0)
}

pub view BoxPicture(wishes: Wishes, surprises: List<Text>? = none) {
  <div class="carton size-{wishes.size.name}" aria-hidden="true">
    for i, flavor in wishes.must_haves key i {
      <div class="space must-have" title={flavor}>
        <FlavorPicture name={flavor}/>
        <span class="pin"><Icon name={icons.heart}/></span>
      </div>
    }
    for i, flavor in (surprises else []) key i {
      <div class="space surprise" title={flavor}><FlavorPicture name={flavor}/></div>
    }
    for _ in 0..spaces_left(wishes, surprises) {
      if surprises is none {
        <div class="space open">"?"</div>
      } else {
        <div class="space flagged"><Icon name={icons.flag}/></div>
      }
    }
  </div>
}

pub view BoxContents(wishes: Wishes, surprises: List<Text>? = none) {
  live doughnuts = wishes.must_haves + (surprises else [])
  live left = spaces_left(wishes, surprises)

  <ul class="contents">
    for flavor in Set.of(@doughnuts.sorted()) {
      <FlavorLine
        flavor={flavor}
        count={count_of(@doughnuts, flavor)}
        must_haves={count_of(wishes.must_haves, flavor)}
      />
    }
    if surprises is none and @left > 0 {
      <li>
        <span class="space open" aria-hidden="true"></span>
        <span class="line"><b>"{@left} × "</b>"Baker's choice"</span>
      </li>
    }
  </ul>
  if surprises is not none and @left > 0 {
    <p class="alert danger shortage">
      <Icon name={icons.flag}/>"{@left.with_noun("space", "spaces")} couldn't be filled"
    </p>
  }
  if not wishes.avoids.is_empty() {
    <p class="avoids"><b>"Avoids: "</b>{listed(wishes.avoids)}</p>
  }
  if not wishes.nevers.is_empty() {
    <p class="nevers"><b>"Never: "</b>{wishes.nevers.join(", ")}</p>
  }
}

view FlavorLine(flavor: Str, count: Int, must_haves: Int) {
  <li>
    <FlavorPicture name={flavor}/>
    <span class="line"><b>"{count} × "</b>{flavor}</span>
    if must_haves == count {
      <small>"must-have"</small>
    } else if must_haves > 0 {
      <small>{must_haves.with_noun("must-have", "must-haves")}</small>
    }
  </li>
}
