part of tracer

fn Tracer.run(edit self, block: [Statement]) {
  for statement in block {
    if @frame.is_reachable and @refusal is none { @execute(statement) }
  }
}

fn Tracer.execute(edit self, statement: Statement) {
  site = statement.site
  match statement.form {
    :evaluate(expression) => if expression.form is :call(callee, arguments) {
      _ = @evaluate_call(expression.site, callee, arguments, is_result_unused: true)
    } else {
      _ = @evaluate(expression)
    }
    :assign(targets, source) => {
      value = @evaluate(source)
      for target in targets {
        @note_row_key(target, source)
        @assign(target, value)
      }
    }
    :branch(branches, otherwise) => @run_if(branches, otherwise)
    :main_block(body) => if site.script == @turn { @run(body) }
    :while_loop(branch, otherwise) => @run_while(site, branch, otherwise)
    :for_loop(each) => @run_for(site, each)
    :break_loop => @leave(site, :broke)
    :continue_loop => @leave(site, :continued)
    :update(target, operator, operand) => @update(site, target, operator, operand)
    :return_value(source) => @run_return(site, source)
    :import_all(name) => @import_all(site, name)
    :yield_item(source) => @run_yield(site, source)
    :raise_error(class, error, cause) => @run_raise(site, class, error, cause)
    :try_except(body, handlers, otherwise) => @run_try(body, handlers, otherwise)
    :redirect_stdout(file, body) => @run_redirected(file, body)
    :try_finally(body, cleanup, may_drop_error) => @run_finally(body, cleanup, may_drop_error)
  }
}

fn Tracer.assign(edit self, target: Expression, value: Value) {
  site = target.site
  match target.form {
    :variable(name) => @assign_variable(site, name, value)
    :attribute(holder, name) => @write_attribute(site, @evaluate_holder(holder), name, value)
    :subscript(holder, key) => {
      collection = @evaluate_written(holder)
      index = @evaluate_key(site, collection, key)
      @may_overrun(site, collection, index)
      @keep_under(site, collection, index, value)
      filed = @as_filed(copy value, collection, index)
      @write_subscript(site, collection, index, filed, @picks_own_rows(holder, key, collection))
      if collection.is_scalar() {
        @write_to_scalar(holder, collection.influenced_by(@whole(site, values.any_of([
          index,
          value,
        ]))))
      }
    }
    :slice(holder, bounds) => {
      (collection, causes) = (@evaluate_written(holder), @cut(site, bounds).causes)
      @write_slice(site, collection, causes, value)
      if collection.is_scalar() {
        @write_to_scalar(
          holder,
          collection.influenced_by(@whole(site, value).union(causes else Set())),
        )
      }
    }
    :tuple(targets) | :list(targets) => @unpack(site, targets, value)
    else => panic("Python allows no other target")
  }
}
