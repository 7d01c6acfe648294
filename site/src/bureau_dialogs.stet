// Adding a bureau and renaming one.
import editing { Draft }
import ../../src/setup { ListedBureau }
import ./layout { Field }
import ./parts { FormButtons, FormDialog }

pub view NewBureauDialog(on.close) {
  <FormDialog title="Add a bureau" on.close={on.close()}>
    <form
      on.submit={
        _ = await Server.setup.add_bureau(form)
        await on.close()
      }
    >
      <Field label="Name" name="name" required autocomplete="off"/>
      <FormButtons submit="Add bureau" on.cancel={on.close()}/>
    </form>
  </FormDialog>
}

pub view RenameBureauDialog(bureau: ListedBureau, on.close) {
  var draft = Draft.of(bureau.name)

  <FormDialog title="Rename this bureau" on.close={on.close()}>
    <form
      edits={edit @draft}
      key={bureau.id}
      on.submit={
        await Server.setup.rename_bureau(bureau.id, form)
        await on.close()
      }
    >
      <Field label="Name" value={edit @draft} required autocomplete="off"/>
      <FormButtons submit="Save" on.cancel={on.close()}/>
    </form>
  </FormDialog>
}
