// The picture that stands for each stage.
import icons { Icon }
import ../rules/requests { Stage }

pub view StageIcon(stage: Stage) {
  match stage {
    :quoted => <Icon name={icons.file_text}/>
    :approved => <Icon name={icons.stamp}/>
    :ordered => <Icon name={icons.send}/>
    :shipped => <Icon name={icons.ship}/>
    :received => <Icon name={icons.tree_palm}/>
    :withdrawn => <Icon name={icons.ban}/>
  }
}
