// One survey of a site, and its pictures.
import server/attachments
import ./coverage { Sharpness, Shot }
import ./site { Title }

// A picture has to be at least as sharp as `min_sharpness` to cover a panel.
pub data Survey { name: Title, min_sharpness: Sharpness }

// `name` is the pilot's own, such as the camera's file name, and needn't be unique.
pub data Picture { name: Title?, shot: Shot, file: attachments.File, media_type: Text }
