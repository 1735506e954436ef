// A share of the breed, as a bar and as its exact fraction.
import ../../share/breed { Share }

pub view ShareMeter(share: Share) {
  <span class="share" title={share.percent()}>
    <Meter share={share}/>
    <span class="fraction">{share_name(share)}</span>
  </span>
}

pub fn share_name(share: Share) -> Text {
  claim (result == "Purebred") == share.is_one()

  if share.is_whole() { "Purebred" } else { share.fraction() }
}

pub view LargeShare(share: Share) {
  <p class="large-share">
    <strong class="fraction">{share_name(share)}</strong>
    " "
    <span class="muted">{share.percent()}</span>
  </p>
  <Meter share={share}/>
}

// A calf's share, and the sum that gives it.
pub view ShareWorking(sire: Share, dam: Share) {
  <LargeShare share={breed.average(sire, dam)}/>
  <Working sire={sire} dam={dam}/>
}

pub view Working(sire: Share, dam: Share) {
  <p class="working muted fraction">
    "The average of the sire's {sire.fraction()} and the dam's {dam.fraction()}."
  </p>
}

view Meter(share: Share) {
  <span class="meter" aria-hidden="true"><span style.width="{share.whole_percent()}%"></span></span>
}
