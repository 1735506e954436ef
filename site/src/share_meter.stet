// A share of the breed, as a bar and as its exact fraction.
import ../../share/breed { Share }

pub view ShareMeter(share: Share) {
  <span class="share" title={share.percent()}>
    <span class="meter" aria-hidden="true">
      <span style.width="{share.whole_percent()}%"></span>
    </span>
    <span class="fraction">{share_name(share)}</span>
  </span>
}

pub fn share_name(share: Share) -> Text {
  if share.is_whole() { "Purebred" } else { share.fraction() }
}
