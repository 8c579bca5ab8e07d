// One survey of a site.
import ./coverage { Sharpness }
import ./site { Title }

// A picture has to be at least as sharp as `min_sharpness` to cover a panel.
pub data Survey { name: Title, min_sharpness: Sharpness }
